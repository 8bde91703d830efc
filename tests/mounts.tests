// A mount copies a group's routes under a prefix.

import ../routes { Match, Router }
import ../src/forms { Route, Tie }
import ../src/refusal { PatternProblem }
import ./helpers { handler_of, int, router_of, routes_of, text, uuid }

test "a group can be mounted twice, and inside another" {
  posts = router_of(["GET / list", "POST /", `GET /{id:int}[/{slug}] show`])
  var team = Router.new(), site = Router.new()
  team.mount("/posts", "posts.", posts)
  site.mount(`/teams/{team}`, "team.", team)
  site.mount("/news", "news.", posts)
  site.mount("/", "", posts)

  expect site.find("GET", "/teams/a%2Fb/posts/7") == :found(Match {
    handler: 2,
    name: "team.posts.show",
    pattern: `/teams/{team}/posts/{id:int}[/{slug}]`,
    params: [text("team", "a/b"), int("id", 7)],
  })

  expect handler_of(site, "POST", each("/", "/news", "/teams/red/posts")) == 1
  expect site.find("GET", "/news/") == :not_found
  expect site.link("team.posts.list", [text("team", "red")]) == "/teams/red/posts"
  expect site.link("news.show", [int("id", 7)]) == "/news/7"
  expect site.link("show", [int("id", 7)]) == "/7"
  expect site.link("news.", []) fails :unknown_route
}

test "a mount copies the group as it is then, with any handlers that its routes share" {
  var group = Router.new(), router = Router.new()
  group.add([
    Route { method: "GET", pattern: "/", handler: 5, name: "list" },
    Route { method: "GET", pattern: `/{id:int}`, handler: 5, name: "show" },
  ])
  router.mount("/posts", "", group)
  group.add(routes_of(["GET /new"]))

  expect router.find("GET", "/posts")
    == :found(Match { handler: 5, name: "list", pattern: "/posts", params: [] })
  expect router.find("GET", "/posts/7") == :found(Match {
    handler: 5,
    name: "show",
    pattern: `/posts/{id:int}`,
    params: [int("id", 7)],
  })

  expect router.find("GET", "/posts/new") == :not_found
  expect group.find("GET", "/new") is :found(found) and found.pattern == "/new"
}

test "a prefix may have fixed text beside a parameter" {
  var router = Router.new()
  router.mount(`/api/v{version:1..}`, "", router_of([`POST /jobs/{id:uuid}:cancel cancel`]))
  params = [int("version", 2), text("id", uuid)]
  expect router.find("POST", "/api/v2/jobs/{uuid}:cancel") is :found(found)
    and found.params == params
  expect router.link("cancel", params) == "/api/v2/jobs/{uuid}:cancel"
  expect router.find("GET", "/api/v2/jobs/{uuid}%3Acancel") == :wrong_method(["POST"])
  expect router.find("POST", "/api/v0/jobs/{uuid}:cancel") == :not_found
}

test "a mounted route competes like any other" {
  var site = router_of(["GET /api/me", `GET /{all:rest}`])
  site.mount("/api", "", router_of(["PUT /", "POST /", `GET [/{who}] user`]))
  expect handler_of(site, "GET", "/api/me") == 0 and handler_of(site, "GET", "/api/ann") == 2
  expect site.link("user", [text("who", "me")]) fails :shadowed("/api/me")
  expect site.find("PATCH", "/api") == :wrong_method(["GET", "HEAD", "POST", "PUT"])
}

test "a group is mounted whole or not at all" {
  var site = router_of([`GET /a/{x} taken`])
  before = site
  group = router_of(["PUT / taken", `GET /{id:int}`])
  expect site.mount(`/{x}`, "new.", group) fails :tie(Tie { path: "/a/1", .. })
  expect site.mount("/b", "", group) fails :name_taken("taken")
  expect site.mount(`/b/{id}`, "new.", group) fails :bad_pattern(PatternProblem {
    problem: :repeated_name,
    ..,
  })

  expect site.mount(each("/b/", "/b[/c]", `/{r:rest}`), "new.", group) fails :bad_pattern(
    PatternProblem { problem: :bad_prefix, .. }
  )
  expect site == before
}
