import ./src/params { Value }

// Each line is a method and a pattern. Its handler is its position.
fn routes_of(lines: [Str]) -> List<Route> {
  var routes = List<Route>()
  for handler, line in lines {
    words = line.words().list()
    routes.push(Route { method: words[0], pattern: words[1], handler })
  }

  routes
}

fn router_of(lines: [Str]) -> Router {
  var router = Router.new()
  router.add(routes_of(lines))
  router
}

fn Router.handler(self, method: Str, target: Str) -> Int? {
  if @find(method, target) is :found(found) { found.handler } else { none }
}

fn Router.params(self, target: Str) -> List<Param>? {
  if @find("GET", target) is :found(found) { found.params } else { none }
}

fn refusal_of(lines: [Str]) -> Text? {
  _ = router_of(lines) catch refusal { return refusal.message() }
  none
}

fn int(name: Str, number: Int) -> Param { Param { name, value: :int(number) } }
fn text(name: Str, value: Str) -> Param { Param { name, value: :text(copy value.bytes) } }

fn rest(name: Str, segments: [Str]) -> Param {
  Param { name, value: Value.segments(segments.map(segment => copy segment.bytes)) }
}

test "parameters come back decoded and typed" {
  router = router_of([`GET /users/{id:int}/tags/{tag}/{file:rest}`])
  expect router.params("/users/-7/tags/a%2Fb%20c/d%2Fe/f/?page=2")
    == [int("id", -7), text("tag", "a/b c"), rest("file", ["d/e", "f", ""])]
}

test "the most specific route wins, in every order" {
  var left = routes_of([`GET /a/7`, `GET /a/{n:1..12}`, `GET /a/{x}`, `GET /{all:rest}`])
  var router = Router.new()
  while not left.is_empty() { router.add([left.remove(each(0..left.size))]) }
  for (target, handler) in [("/a/7", 0), ("/a/8", 1), ("/a/13", 2), ("/a/07", 2), ("/a/7/", 3)] {
    expect router.handler("GET", target) == handler
  }
}

test "a route that begins well but doesn't fit hides no other" {
  router = router_of(["GET /users/me/settings", `GET /users/{name}/posts`])
  expect router.handler("GET", "/users/me/posts") == 1
}

test "an ending that's left out has no parameters" {
  router = router_of([`GET /archive/{year:int}[/{month:1..12}[/{day:1..31}]]`])
  expect router.params("/archive/2027") == [int("year", 2027)]
  expect router.params("/archive/2027/1/6") == [int("year", 2027), int("month", 1), int("day", 6)]
  expect router.params("/archive/2027/13") is none
}

test "each form of a route competes by itself" {
  router = router_of([`GET /posts[/{page:int}]`, `GET /posts/{slug}`, `GET /{section}`])
  expect router.handler("GET", each("/posts", "/posts/2")) == 0
  expect router.handler("GET", "/posts/two") == 1
  expect refusal_of([`GET /posts[/{page:int}]`, "GET /posts"])
    == `GET /posts ties with /posts[/{page:int}]: both fit /posts`
}

test "a wrong method gets the methods of every route that fits" {
  router = router_of(["PUT /a/me", "GET /a/me", `GET /a/{x}`, `DELETE /a/{x}`, `POST /a/{n:int}`])
  expect router.find(each("POST", "HEAD", "get", ""), "/a/me")
    == :wrong_method(["DELETE", "GET", "PUT"])
  expect router.handler("DELETE", "/a/me") == 3
  expect router.find("GET", "/b") == :not_found
}

test "a bad path reaches no route" {
  expect router_of([`GET /{all:rest}`]).find("GET", "/a/%2e%2e/b") == :bad_path(:dot_segment)
}

test "a refusal says what's wrong" {
  expect refusal_of([`GET /users/me/{tab}`, `GET /users/{name}/posts`])
    == `GET /users/{name}/posts ties with /users/me/{tab}: both fit /users/me/posts`
  expect refusal_of(["GET,PUT /"]) == `"GET,PUT" can't be the name of a method`
  expect refusal_of(["GET a"]) == `"a" isn't a pattern: it doesn't begin with a slash`
}

test "a refusal leaves the router as it was" {
  var router = router_of([`GET /a/{x}`])
  before = router
  refused = each(`GET /{x}/b`, "GET /c", "GET c", "(GET) /d")
  expect router.add(routes_of(["GET /c", refused])) fails _
  expect router == before
}
