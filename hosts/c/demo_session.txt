GET /                            => 200 handler 0
GET /users/me                    => 200 handler 1
GET /users/ann                   => 200 handler 2 who=<ann>
GET /users/ann%2Fposts           => 200 handler 2 who=<ann/posts>
GET /users/a%0A404               => 200 handler 2 who=<a%0A404>
GET /users/ann/posts/7?draft=1   => 200 handler 8 who=<ann> id=7
GET /users/ann/posts/0           => 404
PUT /users/ann/posts             => 405 Allow: GET, HEAD, POST
GET /archive/2027                => 200 handler 4 year=2027
GET /archive/2027/1              => 200 handler 4 year=2027 month=1
GET /files/a%2Fb/c.txt           => 200 handler 5 file=<a/b><c.txt>
GET /files/%2e%2e/secret         => 400
GET /files/..%2F..%2Fsecret      => 400
GET /files/a.php\0000.png        => 400
GET /reports/7.csv               => 200 handler 9 id=7
GET /reports/07.csv              => 404
PUT /reports/7%2Ecsv             => 405 Allow: GET, HEAD
GET /find/ann%40b.example        => 303 Location: /users/ann@b.example
GET /find/zoë                    => 303 Location: /users/zo%C3%AB
GET /find/me                     => 404 no link: the path would go to /users/me
GET                              => 400
HEAD /users/ann/posts/7?draft=1  => 200 handler 8 who=<ann> id=7
HEAD /files/a/b.zip              => 200 handler 10 file=<a><b.zip>
HEAD /users                      => 404
HEAD /users/%2e%2e               => 400
head /files/a/b.zip              => 405 Allow: GET, HEAD
