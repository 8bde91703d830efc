// A link is built exactly when its shortest path matches back to the same route and values.

import ../src/params { Param }
import ./helpers { contains_dots, int, link_refusal, params_of, rest, router_of, routes_of, text }

test "a link escapes its values, and takes them in any order" {
  router = router_of([`GET /café/{id:int}/{tag}/{file:rest} file`])
  params = [rest("file", ["d/e", "f", ""]), int("id", Int.min_value()), text("tag", "a/b?%")]
  expect router.link("file", params) == "/caf%C3%A9/-9223372036854775808/a%2Fb%3F%25/d%2Fe/f/"
}

test "a link has only the endings that its parameters need" {
  router = router_of([`GET /log[/{year:int}/all[/{page:1..}[/]]] log`, `GET [/{page:int}] home`])
  expect router.link("log", []) == "/log"
  expect router.link("log", [int("year", 2027)]) == "/log/2027/all"
  expect router.link("log", [int("page", 2), int("year", 2027)]) == "/log/2027/all/2"
  expect router.link("log", [int("page", 2)]) fails :missing_param("year")
  expect router.link("home", []) == "/"
}

test "an optional ending may have fixed text beside a parameter" {
  router = router_of([`GET /blog[/page-{n:2..}] blog`])
  expect router.link("blog", []) == "/blog"
  expect router.link("blog", [int("n", 3)]) == "/blog/page-3"
  expect router.link("blog", [int("n", 1)]) fails :bad_value("n")
}

test "a parameter's name may begin with another's" {
  router = router_of([`GET /orgs/{org}/{org_id:int} org`])
  params = [text("org", "red"), int("org_id", 7)]
  expect router.link("org", params) == "/orgs/red/7"
  expect router.link("org", params.reversed()) == "/orgs/red/7"
}

test "a link may have many parameters and endings, and a long rest" {
  var pattern = "/a", path = "/a", params = List<Param>()
  for at in 0..40 {
    pattern.add("[/\{p{at}}")
    path.add("/v{at}")
    params.push(text("p{at}", "v{at}"))
  }

  router = router_of(["GET {pattern}/\{more:rest}{"]".repeat(40)} page"])
  expect router.link("page", params[..2].reversed()) == "/a/v0/v1"
  params.push(rest("more", List.filled(300, "x")))
  expect router.link("page", params.reversed()) == path + "/x".repeat(300)
}

test "any bytes make a link that matches back, unless no request could carry them" (
  value: List<u8>,
) {
  router = router_of([`GET /a/{x}/b page`])
  params = [Param { name: "x", value: :text(value) }]
  if value.utf8() is none | some("") or contains_dots(value) or value.has(0) {
    expect router.link("page", params) fails _
  } else {
    expect params_of(router, router.link("page", params)) == params
  }
}

test "every number makes a link that matches back" (drawn: Int) {
  router = router_of([`GET /{n:int} page`])
  for number in [drawn, 0, Int.min_value(), Int.max_value()] {
    expect router.link("page", [int("n", number)]) == "/{number}"
    expect params_of(router, "/{number}") == [int("n", number)]
  }
}

test "a link needs its own parameters, once each and of the right types" {
  router =
    router_of([`GET /{month:1..12} month`, `GET /u/{who} user`, `GET /k/{id:uuid} key`, "GET /"])
  expect router.link(each("", "year"), []) fails :unknown_route
  expect router.link("month", []) fails :missing_param("month")
  expect router.link("month", [int("month", 1), int("day", 1)]) fails :unknown_param("day")
  expect router.link("month", [int("month", 1), int("month", 1)]) fails :repeated_param("month")
  expect router.link("month", [each(int("month", 13), text("month", "1"))]) fails :bad_value(
    "month"
  )
  expect router.link("user", [each(int("who", 1), text("who", ""))]) fails :bad_value("who")
  expect router.link("key", [text("id", "x")]) fails :bad_value("id")
}

test "a parameter is repeated even if its values differ" {
  router = router_of([`GET /u/{who} user`])
  params = [text("who", "ann"), text("who", "bob")]
  expect link_refusal(router, "user", params) == "who is given twice"
}

test "a link can't climb out of its route, or name another host" {
  router = router_of([each(`GET /{all:rest} all`, `GET [/{all:rest}] all`)])
  expect router.link("all", [rest("all", ["a", ".."])]) fails :bad_path(:dot_segment)
  expect router.link("all", [rest("all", ["", "example.com"])]) fails :bad_path(:doubled_slash)
  expect router.link("all", [rest("all", ["/example.com"])]) == "/%2Fexample.com"
  expect router.link("all", [rest("all", ["\\example.com"])]) == "/%5Cexample.com"
  expect router.link("all", [rest("all", [])]) fails :bad_value("all")
  expect router.link("all", [rest("all", [""])]) fails :values_lost
}

test "a link that another route would take is refused" {
  router = router_of([`GET /u/{who} user`, "GET /u/me", `GET /u/{id:int} id`, "PUT /u/all"])
  expect router.link("user", [text("who", "me")]) fails :shadowed("/u/me")
  expect router.link("user", [text("who", "7")]) fails :shadowed(`/u/{id:int}`)
  expect router.link("user", [text("who", "07")]) == "/u/07"
  expect router.link("user", [text("who", "all")]) == "/u/all"
}

test "a later route may take a link's path over, and the link never tries a longer ending" {
  var router = router_of([`GET /u/{who}[/] user`])
  params = [text("who", "me")]
  expect router.link("user", params) == "/u/me"

  router.add(routes_of(["GET /u/me"]))
  expect router.find("GET", "/u/me") is :found(taken) and taken.pattern == "/u/me"
  expect link_refusal(router, "user", params) == "the path would go to /u/me"
  expect router.find("GET", "/u/me/") is :found(kept)
    and kept.name == "user"
    and kept.params == params
}

test "a link is matched back under its own route's method" {
  router = router_of([`GET /u/{who} user`, "HEAD /u/me", `HEAD /{all:rest} size`, "GET /"])
  expect router.link("user", [text("who", "me")]) == "/u/me"
  expect router.link("size", [rest("all", ["u", "ann"])]) == "/u/ann"
  expect router.link("size", [rest("all", ["u", "me"])]) fails :shadowed("/u/me")

  // This path is /, which fits no HEAD route.
  expect router.link("size", [rest("all", [""])]) fails :shadowed("/")
}
