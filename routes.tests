import ./tests/helpers {
  handler_of, int, link_refusal, params_of, refusal_of, rest, router_in_each_order, router_of,
  routes_of, text, uuid,
}

test "parameters come back decoded and typed" {
  router = router_of([`GET /users/{id:int}/tags/{tag}/{file:rest}`])
  expect params_of(router, "/users/-7/tags/a%2Fb%20c/d%2Fe/f/?page=2")
    == [int("id", -7), text("tag", "a/b c"), rest("file", ["d/e", "f", ""])]
}

test "the most specific route wins, in every order" {
  router = router_in_each_order([`GET /a/7`, `GET /a/{n:1..12}`, `GET /a/{x}`, `GET /{all:rest}`])
  for (target, handler) in [("/a/7", 0), ("/a/8", 1), ("/a/13", 2), ("/a/07", 2), ("/a/7/", 3)] {
    expect handler_of(router, "GET", target) == handler
  }
}

test "a narrower route doesn't get the other spellings of what it serves" {
  router = router_of([
    `GET /docs/{f:rest}`,
    `GET /docs/private/{f:rest}`,
    "GET /docs/secret.txt",
    `GET /d/{id:uuid}`,
    "GET /d/{uuid}",
  ])
  cases: List<(Text, Int, List<Param>)> = [
    ("/docs/private/key", 1, [rest("f", ["key"])]),
    ("/docs/private%2Fkey", 0, [rest("f", ["private/key"])]),
    ("/docs/private", 0, [rest("f", ["private"])]),
    ("/docs/secret.txt", 2, []),
    ("/docs/secret.txt/", 0, [rest("f", ["secret.txt", ""])]),
    ("/d/{uuid}", 4, []),
    ("/d/{uuid.upper_ascii()}", 3, [text("id", uuid.upper_ascii())]),
  ]
  for (target, handler, params) in cases {
    expect handler_of(router, "GET", target) == handler and params_of(router, target) == params
  }
}

test "a route that begins well but doesn't fit hides no other" {
  router = router_of(["GET /users/me/settings", `GET /users/{name}/posts`])
  expect handler_of(router, "GET", "/users/me/posts") == 1
}

test "an ending that's left out has no parameters" {
  router = router_of([`GET /archive/{year:int}[/{month:1..12}[/{day:1..31}]]`])
  expect params_of(router, "/archive/2027") == [int("year", 2027)]
  expect params_of(router, "/archive/2027/1/6")
    == [int("year", 2027), int("month", 1), int("day", 6)]
  expect params_of(router, "/archive/2027/13") is none
}

test "each form of a route competes by itself" {
  router = router_of([`GET /posts[/{page:int}]`, `GET /posts/{slug}`, `GET /{section}`])
  expect handler_of(router, "GET", each("/posts", "/posts/2")) == 0
  expect handler_of(router, "GET", "/posts/two") == 1
  expect refusal_of([`GET /posts[/{page:int}]`, "GET /posts"])
    == `GET /posts ties with /posts[/{page:int}]: both fit /posts`
}

test "a raw space or control character in a pattern has to be escaped" {
  var router = router_of(["GET /"])
  before = router
  written = each(`/p/{id:int} `, "/about\r", "/a b", "/a\tb", "/a\u{7f}", "/p[/x y]", "/p[/x]\r")
  expect router.add([Route { method: "GET", pattern: written, handler: 1 }]) fails refusal
    and refusal is :bad_pattern(_)
    and refusal_message(refusal).contains("has to be escaped")
  expect router == before
}

test "a raw space in a prefix has to be escaped" {
  var router = Router.new()
  expect router.mount("/t ", "", router_of(["GET /a"])) fails refusal
    and refusal is :bad_pattern(_)
    and refusal_message(refusal).contains("has to be escaped")
  expect router == Router.new()
}

test "a raw space or control character is refused wherever it is in a pattern or a prefix" {
  byte = u8(each(each(1..33), 127))
  good = each("/", `/a%41/v{n:1..9}.x/{w}`, `[/{id:int}[/{f:rest}]]`)
  var router = Router.new()
  for at in 0..=good.size {
    written = "{good[..at]}{Char(byte)}{good[at..]}"
    expect router.add([Route { method: "GET", pattern: written, handler: 0 }]) fails added
      and added is :bad_pattern(bad)
      and bad.pattern == written
      and refusal_message(added).contains("a space or a control character has to be escaped")
      and router.mount(written, "", Router.new()) fails mounted
      and mounted == added
  }
}

test "a pattern may have any such character escaped, and a request or a link's value has it raw" {
  byte = u8(each(each(1..33), 127))
  (raw, escaped) = ("{Char(byte)}", "%{Int(byte).hex(2).upper_ascii()}")
  var router = Router.new()
  router.mount("/a{escaped}", "", router_of(["GET /{escaped}\{x} page"]))
  link = "/a{escaped}/{escaped}b{escaped}"
  expect params_of(router, each(link, "/a{raw}/{raw}b{raw}")) == [text("x", "b{raw}")]
  expect router.link("page", [text("x", "b{raw}")]) == link
}

test "an escaped space, a colon and a star are fixed text" {
  router = router_of(["GET /a%20b", `GET /my%20{x} mine`, "GET /users/:id", "GET /static/*"])
  expect handler_of(router, "GET", each("/a%20b", "/a b")) == 0
  expect handler_of(router, "GET", "/my%20cat") == 1
  expect params_of(router, "/my%20cat") == [text("x", "cat")]
  expect router.link("mine", [text("x", "a b")]) == "/my%20a%20b"
  expect handler_of(router, "GET", "/users/:id") == 2
    and handler_of(router, "GET", "/static/*") == 3
  expect router.find("GET", each("/users/7", "/static/a")) == :not_found
}

test "a route that ties with several is shown with the one that was added first" {
  // The later route's longer form is the one that ties with the first route.
  lines = [`GET /a/{x}`, "GET /a", `GET /a[/{y}]`]
  already_added = each(0..lines.size)
  routes = routes_of(lines)
  var router = Router.new()
  router.add(routes[..already_added])
  expect router.add(routes[already_added..]) fails :tie(tie)
    and tie == Tie { earlier: routes[0], later: routes[2], path: "/a/x" }
}

test "a refusal leaves the router as it was" {
  var router = router_of([`GET /a/{x} a`])
  before = router
  refused = each(`GET /{x}/b`, "GET /c", "GET c", "(GET) /d", "GET /d a")
  expect router.add(routes_of(["GET /c c", refused])) fails _
  expect router == before
}

test "the most specific of the routes with fixed text beside a parameter wins, in every order" {
  router = router_in_each_order([
    `GET /r/{id:int}.csv csv`,
    `GET /r/{id:int}.json`,
    `GET /r/{name}.csv named`,
    "GET /r/0.csv",
    `GET /r/{file} file`,
  ])
  cases: List<(Str, Int, List<Param>)> = [
    ("/r/7.csv", 0, [int("id", 7)]),
    ("/r/7%2Ejson", 1, [int("id", 7)]),
    ("/r/0.csv", 3, []),
    ("/r/07.csv", 2, [text("name", "07")]),
    ("/r/a.csv.csv", 2, [text("name", "a.csv")]),
    ("/r/a%2Fb.csv", 2, [text("name", "a/b")]),
    ("/r/.csv", 4, [text("file", ".csv")]),
    ("/r/7.CSV", 4, [text("file", "7.CSV")]),
  ]
  for (target, handler, params) in cases {
    expect handler_of(router, "GET", target) == handler and params_of(router, target) == params
  }

  expect router.link("csv", [int("id", 7)]) == "/r/7.csv"
  expect router.link("named", [text("name", "a b")]) == "/r/a%20b.csv"
  expect router.link("named", [text("name", "7")]) fails :shadowed(`/r/{id:int}.csv`)
  expect router.link("file", [text("file", "a.csv")]) fails :shadowed(`/r/{name}.csv`)
}

test "longer fixed text wins only the paths that it leaves a value in" {
  router = router_of([`GET /d/{name}.gz gz`, `GET /d/{ref}.tar.gz`])
  expect params_of(router, "/d/v1.2.tar.gz") == [text("ref", "v1.2")]
  expect params_of(router, "/d/.tar.gz") == [text("name", ".tar")]
  expect router.link("gz", [text("name", "a.tar")]) fails :shadowed(`/d/{ref}.tar.gz`)
}

test "routes with fixed text beside a parameter tie by the paths that they take" {
  for (a, b, shared) in [
    (`/v{n:1..3}`, `/v{n:3..9}`, "/v3"),
    (`/v1.{minor:0..}`, `/v{major:0..}.0`, "/v1.0"),
    (`/@{who}`, `/{page}.html`, "/@x.html"),
    (`/a{x}`, `/{id:uuid}`, "/a1111111-1111-1111-1111-111111111111"),
    (`/p-{n:1..9}`, `/p{n:-9..-1}`, "/p-1"),
    (`/p-{n:0..9}`, `/p{n:int}`, "/p-1"),
    (`/v.{x}`, `/v{x}`, "/v.x"),
  ] {
    expect refusal_of(["GET {a}", "GET {b}"]) == "GET {b} ties with {a}: both fit {shared}"
    expect refusal_of(["GET {b}", "GET {a}"]) == "GET {a} ties with {b}: both fit {shared}"
  }
}

test "routes that share no path, or of which one is more specific, live together" {
  expect refusal_of([`GET /v{n:int}`, `GET /{page}.html`, `GET /{id:uuid}`, `GET /{n:int}`]) is none
  router = router_of([`GET /p-{n:1..9}`, `GET /p{n:int}`])
  expect handler_of(router, "GET", "/p-3") == 0 and params_of(router, "/p-3") == [int("n", 3)]
  expect handler_of(router, "GET", "/p-12") == 1 and params_of(router, "/p-12") == [int("n", -12)]
}

test "a match doesn't tell which fixed ending it had" {
  router = router_of(["GET /feed[/all] feed"])
  expect router.find("GET", each("/feed", "/feed/all"))
    == :found(Match { handler: 0, name: "feed", pattern: "/feed[/all]", params: [] })
  expect router.link("feed", []) == "/feed"
}

test "a third route doesn't settle a tie" {
  var router = router_of(["GET /users/me/posts", `GET /users/me/{tab}`])
  expect router.add(routes_of([`GET /users/{name}/posts`])) fails refusal
    and refusal_message(refusal)
      == `GET /users/{name}/posts ties with /users/me/{tab}: both fit /users/me/posts`
}

test "a route may lose every request to another's endings" {
  router = router_of([`GET /{all:rest} all`, `GET [/{x}[/{more:rest}]]`])
  expect handler_of(router, "GET", each("/", "/a", "/a/", "/a/b")) == 1
  expect params_of(router, "/a/") == [text("x", "a"), rest("more", [""])]
  expect link_refusal(router, "all", [rest("all", ["a", "b"])])
    == `the path would go to [/{x}[/{more:rest}]]`
}
