// Routes tie if they share a path and neither is more specific. A refusal changes nothing.

import ../routes { Router, refusal_message }
import ../src/forms { Tie }
import ./helpers { handler_of, int, params_of, refusal_of, router_of, routes_of }

test "routes with fixed text beside a parameter tie by the paths that they take" {
  for (a, b, shared) in [
    (`/v{n:1..3}`, `/v{n:3..9}`, "/v3"),
    (`/v1.{minor:0..}`, `/v{major:0..}.0`, "/v1.0"),
    (`/@{who}`, `/{page}.html`, "/@x.html"),
    (`/a{x}`, `/{id:uuid}`, "/a1111111-1111-1111-1111-111111111111"),
    (`/p-{n:1..9}`, `/p{n:-9..-1}`, "/p-1"),
    (`/p-{n:0..9}`, `/p{n:int}`, "/p-1"),
    (`/v.{x}`, `/v{x}`, "/v.x"),
  ] {
    expect refusal_of(["GET {a}", "GET {b}"]) == "GET {b} ties with {a}: both fit {shared}"
    expect refusal_of(["GET {b}", "GET {a}"]) == "GET {a} ties with {b}: both fit {shared}"
  }
}

test "routes that share no path, or of which one is more specific, live together" {
  expect refusal_of([`GET /v{n:int}`, `GET /{page}.html`, `GET /{id:uuid}`, `GET /{n:int}`]) is none
  router = router_of([`GET /p-{n:1..9}`, `GET /p{n:int}`])
  expect handler_of(router, "GET", "/p-3") == 0 and params_of(router, "/p-3") == [int("n", 3)]
  expect handler_of(router, "GET", "/p-12") == 1 and params_of(router, "/p-12") == [int("n", -12)]
}

test "a third route doesn't settle a tie" {
  var router = router_of(["GET /users/me/posts", `GET /users/me/{tab}`])
  expect router.add(routes_of([`GET /users/{name}/posts`])) fails refusal
    and refusal_message(refusal)
      == `GET /users/{name}/posts ties with /users/me/{tab}: both fit /users/me/posts`
}

test "a route that ties with several is shown with the one that was added first" {
  // The later route's longer form is the one that ties with the first route.
  lines = [`GET /a/{x}`, "GET /a", `GET /a[/{y}]`]
  already_added = each(0..lines.size)
  routes = routes_of(lines)
  var router = Router.new()
  router.add(routes[..already_added])
  expect router.add(routes[already_added..]) fails :tie(tie)
    and tie == Tie { earlier: routes[0], later: routes[2], path: "/a/x" }
}

test "a refusal leaves the router as it was" {
  var router = router_of([`GET /a/{x} a`])
  before = router
  refused = each(`GET /{x}/b`, "GET /c", "GET c", "(GET) /d", "GET /d a")
  expect router.add(routes_of(["GET /c c", refused])) fails _
  expect router == before
}
