// Which methods a route may have, which one answers a request, and what a wrong one is told.

import ../routes { Match, Router }
import ../src/forms { Route }
import ../src/params { Param }
import ./helpers { handler_of, int, params_of, router_in_each_order, router_of, text }

test "a method is any HTTP token, and nothing else" {
  // RFC 9110 has these as the visible ASCII characters that aren't delimiters.
  byte = u8(each(0..256))
  is_allowed = 0x21 <= byte <= 0x7e and not `"(),/:;<=>?@[\]{}`.has(byte)
  method = each("{Char(byte)}", "{Char(byte)}A", "M{Char(byte)}SEARCH", "A{Char(byte)}")
  routes = [Route { method, pattern: "/", handler: 7 }]
  var router = Router.new()
  if is_allowed {
    router.add(routes)
    expect handler_of(router, method, "/") == 7
  } else {
    expect router.add(routes) fails :bad_method(named) and named == method
  }
}

test "a method can't be empty" {
  var router = Router.new()
  expect router.add([Route { method: "", pattern: "/", handler: 0 }]) fails :bad_method("")
}

test "a wrong method gets the methods of every route that fits" {
  router = router_of(["PUT /a/me", "GET /a/me", `GET /a/{x}`, `DELETE /a/{x}`, `POST /a/{n:int}`])
  expect router.find(each("POST", "head", "get", ""), "/a/me")
    == :wrong_method(["DELETE", "GET", "HEAD", "PUT"])
  expect handler_of(router, "HEAD", "/a/me") == 1
  expect handler_of(router, "DELETE", "/a/me") == 3
  expect router.find("GET", "/b") == :not_found
}

test "HEAD is allowed wherever GET is, once and in order" {
  router = router_in_each_order([`GET /{x}`, "HEAD /both", `GETS /{x}`, `LINK /{x}`])
  expect router.find(each("POST", "Head", "HEADS", "HEA"), each("/both", "/one"))
    == :wrong_method(["GET", "GETS", "HEAD", "LINK"])
}

test "under a broad HEAD route, a missing page has the wrong method" {
  router = router_of([`HEAD /{all:rest}`, "GET /admin"])
  expect handler_of(router, "HEAD", "/admin") == 0 and handler_of(router, "GET", "/admin") == 1
  expect router.find("GET", "/nope") == :wrong_method(["HEAD"])
  expect router.find("GET", "/") == :not_found
}

test "a HEAD request that no HEAD route fits gets GET's match" {
  router = router_in_each_order([`GET /users/{who} user`, "GET /users/me"])
  expect handler_of(router, "HEAD", "/users/me") == 1
  expect router.find("HEAD", "/users/a%2Fb?x=1") == :found(Match {
    handler: 0,
    name: "user",
    pattern: `/users/{who}`,
    params: [text("who", "a/b")],
  })

  expect router.find("HEAD", "/users") == :not_found
  expect router.find("HEAD", "/users/%2e%2e") == :bad_path(:dot_segment)
}

test "a HEAD route takes only the HEAD requests that fit it" {
  router = router_in_each_order([`GET /files/{name}`, `HEAD /files/{name}.zip`])
  for (method, target, handler, name) in [
    ("HEAD", "/files/a.zip", 1, "a"),
    ("HEAD", "/files/a.txt", 0, "a.txt"),
    ("HEAD", "/files/...zip", 0, "...zip"),
    ("GET", "/files/a.zip", 0, "a.zip"),
  ] {
    expect handler_of(router, method, target) == handler
    expect params_of(router, target, method) == [text("name", name)]
  }
}

test "a HEAD route beats a more specific GET route" {
  router = router_in_each_order([`HEAD /d/{file:rest}`, "GET /d/readme"])
  expect handler_of(router, "HEAD", "/d/readme") == 0
    and handler_of(router, "GET", "/d/readme") == 1
}

test "a HEAD route and a GET route don't tie" {
  router =
    router_in_each_order([`GET /u/{who}/posts`, `HEAD /u/me/{tab}`, "GET /ping", "HEAD /ping"])
  expect handler_of(router, "HEAD", "/u/me/posts") == 1
  expect params_of(router, "/u/me/posts", "HEAD") == [text("tab", "posts")]
  expect handler_of(router, "HEAD", "/u/ann/posts") == 0
  expect params_of(router, "/u/ann/posts", "HEAD") == [text("who", "ann")]
  expect handler_of(router, "HEAD", "/ping") == 3
}

test "a mounted GET route answers HEAD, with or without its ending" {
  var router = Router.new()
  router.mount(`/teams/{team}`, "team.", router_of([`GET /log[/{year:int}] log`]))
  cases: List<(Str, List<Param>)> = [
    ("/teams/red/log", [text("team", "red")]),
    ("/teams/red/log/2027", [text("team", "red"), int("year", 2027)]),
  ]
  for (target, params) in cases {
    expect router.find("HEAD", target) is :found(found)
      and found.name == "team.log"
      and found.params == params
    expect router.link("team.log", params) == target
  }
}

test "no other method's route answers HEAD" {
  router = router_of(["POST /login", "get /old"])
  expect router.find("HEAD", "/login") == :wrong_method(["POST"])
  expect router.find("HEAD", "/old") == :wrong_method(["get"])
}

test "a HEAD route answers no other method" {
  expect router_of(["HEAD /alive"]).find(each("GET", "head"), "/alive") == :wrong_method(["HEAD"])
}
