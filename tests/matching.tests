// A request goes to the most specific route that fits it, with that route's parameters.

import ../routes { Match }
import ../src/params { Param }
import ./helpers {
  handler_of, int, link_refusal, params_of, refusal_of, rest, router_in_each_order, router_of, text,
  uuid,
}

test "parameters come back decoded and typed" {
  router = router_of([`GET /users/{id:int}/tags/{tag}/{file:rest}`])
  expect params_of(router, "/users/-7/tags/a%2Fb%20c/d%2Fe/f/?page=2")
    == [int("id", -7), text("tag", "a/b c"), rest("file", ["d/e", "f", ""])]
}

test "an ending that's left out has no parameters" {
  router = router_of([`GET /archive/{year:int}[/{month:1..12}[/{day:1..31}]]`])
  expect params_of(router, "/archive/2027") == [int("year", 2027)]
  expect params_of(router, "/archive/2027/1/6")
    == [int("year", 2027), int("month", 1), int("day", 6)]
  expect params_of(router, "/archive/2027/13") is none
}

test "a match doesn't tell which fixed ending it had" {
  router = router_of(["GET /feed[/all] feed"])
  expect router.find("GET", each("/feed", "/feed/all"))
    == :found(Match { handler: 0, name: "feed", pattern: "/feed[/all]", params: [] })
  expect router.link("feed", []) == "/feed"
}

test "the most specific route wins, in every order" {
  router = router_in_each_order([`GET /a/7`, `GET /a/{n:1..12}`, `GET /a/{x}`, `GET /{all:rest}`])
  for (target, handler) in [("/a/7", 0), ("/a/8", 1), ("/a/13", 2), ("/a/07", 2), ("/a/7/", 3)] {
    expect handler_of(router, "GET", target) == handler
  }
}

test "a route that begins well but doesn't fit hides no other" {
  router = router_of(["GET /users/me/settings", `GET /users/{name}/posts`])
  expect handler_of(router, "GET", "/users/me/posts") == 1
}

test "each form of a route competes by itself" {
  router = router_of([`GET /posts[/{page:int}]`, `GET /posts/{slug}`, `GET /{section}`])
  expect handler_of(router, "GET", each("/posts", "/posts/2")) == 0
  expect handler_of(router, "GET", "/posts/two") == 1
  expect refusal_of([`GET /posts[/{page:int}]`, "GET /posts"])
    == `GET /posts ties with /posts[/{page:int}]: both fit /posts`
}

test "a route may lose every request to another's endings" {
  router = router_of([`GET /{all:rest} all`, `GET [/{x}[/{more:rest}]]`])
  expect handler_of(router, "GET", each("/", "/a", "/a/", "/a/b")) == 1
  expect params_of(router, "/a/") == [text("x", "a"), rest("more", [""])]
  expect link_refusal(router, "all", [rest("all", ["a", "b"])])
    == `the path would go to [/{x}[/{more:rest}]]`
}

test "the most specific of the routes with fixed text beside a parameter wins, in every order" {
  router = router_in_each_order([
    `GET /r/{id:int}.csv csv`,
    `GET /r/{id:int}.json`,
    `GET /r/{name}.csv named`,
    "GET /r/0.csv",
    `GET /r/{file} file`,
  ])
  cases: List<(Str, Int, List<Param>)> = [
    ("/r/7.csv", 0, [int("id", 7)]),
    ("/r/7%2Ejson", 1, [int("id", 7)]),
    ("/r/0.csv", 3, []),
    ("/r/07.csv", 2, [text("name", "07")]),
    ("/r/a.csv.csv", 2, [text("name", "a.csv")]),
    ("/r/a%2Fb.csv", 2, [text("name", "a/b")]),
    ("/r/.csv", 4, [text("file", ".csv")]),
    ("/r/7.CSV", 4, [text("file", "7.CSV")]),
  ]
  for (target, handler, params) in cases {
    expect handler_of(router, "GET", target) == handler and params_of(router, target) == params
  }

  expect router.link("csv", [int("id", 7)]) == "/r/7.csv"
  expect router.link("named", [text("name", "a b")]) == "/r/a%20b.csv"
  expect router.link("named", [text("name", "7")]) fails :shadowed(`/r/{id:int}.csv`)
  expect router.link("file", [text("file", "a.csv")]) fails :shadowed(`/r/{name}.csv`)
}

test "longer fixed text wins only the paths that it leaves a value in" {
  router = router_of([`GET /d/{name}.gz gz`, `GET /d/{ref}.tar.gz`])
  expect params_of(router, "/d/v1.2.tar.gz") == [text("ref", "v1.2")]
  expect params_of(router, "/d/.tar.gz") == [text("name", ".tar")]
  expect router.link("gz", [text("name", "a.tar")]) fails :shadowed(`/d/{ref}.tar.gz`)
}

test "a narrower route doesn't get the other spellings of what it serves" {
  router = router_of([
    `GET /docs/{f:rest}`,
    `GET /docs/private/{f:rest}`,
    "GET /docs/secret.txt",
    `GET /d/{id:uuid}`,
    "GET /d/{uuid}",
  ])
  cases: List<(Text, Int, List<Param>)> = [
    ("/docs/private/key", 1, [rest("f", ["key"])]),
    ("/docs/private%2Fkey", 0, [rest("f", ["private/key"])]),
    ("/docs/private", 0, [rest("f", ["private"])]),
    ("/docs/secret.txt", 2, []),
    ("/docs/secret.txt/", 0, [rest("f", ["secret.txt", ""])]),
    ("/d/{uuid}", 4, []),
    ("/d/{uuid.upper_ascii()}", 3, [text("id", uuid.upper_ascii())]),
  ]
  for (target, handler, params) in cases {
    expect handler_of(router, "GET", target) == handler and params_of(router, target) == params
  }
}
