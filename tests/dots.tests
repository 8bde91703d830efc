// No value has . or .. as a whole piece, whether it comes from a request or goes into a link.

import ../routes { Router }
import ../src/refusal { PatternProblem }
import ./helpers { contains_dots, params_of, rest, router_of, routes_of, text }

// Each way to write a segment with up to `size` of these marks, and what it decodes to.
fn dotted_segments(size: Int) -> List<(Text, Text)> {
  marks = [(".", "."), ("%2e", "."), ("%2F", "/"), ("%5C", "\\"), ("%252F", "%2F"), ("a", "a")]
  var all = List<(Text, Text)>(), longest: List<(Text, Text)> = [("", "")]
  for _ in 0..size {
    longest = longest.flat_map(stem => marks.map(mark => (stem.0 + mark.0, stem.1 + mark.1)))
    all.extend(longest)
  }

  all
}

test "a bad path reaches no route" {
  expect router_of([`GET /{all:rest}`]).find("GET", "/a/%2e%2e/b") == :bad_path(:dot_segment)
}

test "dots behind an escaped slash are a bad path too" {
  router = router_of([`GET /u/{who} user`, `GET /files/{file:rest}`])
  target = each("/files/..", "/files/..%2F..%2Fsecret", "/files/a%2f%2E%2e", "/u/a%2F.%2Fb")
  expect router.find("GET", target) == :bad_path(:dot_segment)
  expect router.find("POST", "/u/..%2Fx") == :bad_path(:dot_segment)
  expect router.find("GET", "/nowhere/..%2Fx") == :bad_path(:dot_segment)
}

test "other dots, escaped slashes, backslashes and line breaks are data" {
  router = router_of([`GET /u/{who} user`, `GET /files/{file:rest}`])
  expect params_of(router, "/files/v1..v2%2F...%2F.git") == [rest("file", ["v1..v2/.../.git"])]
  expect params_of(router, "/files/..%252Fx") == [rest("file", ["..%2Fx"])]
  expect params_of(router, "/files/%2Fa%2F%2Fb") == [rest("file", ["/a//b"])]
  expect params_of(router, "/files/..%5Cx") == [rest("file", ["..\\x"])]
  expect params_of(router, "/files/..%0A") == [rest("file", ["..\n"])]
  expect params_of(router, "/u/ann?next=..%2Fx") == [text("who", "ann")]
}

test "a link, a pattern and a prefix can't have dots behind an escaped slash" {
  var router = router_of([`GET /u/{who} user`])
  expect router.link("user", [text("who", each("..", "../admin"))]) fails :bad_path(:dot_segment)
  expect router.link("user", [text("who", "a/b")]) == "/u/a%2Fb"
  expect router.add(routes_of(["GET /a%2F.."])) fails :bad_pattern(added)
    and added == PatternProblem { pattern: "/a%2F..", problem: :bad_path(:dot_segment) }
  expect router.mount("/.%2Fa", "", router_of(["GET /"])) fails :bad_pattern(mounted)
    and mounted == PatternProblem { pattern: "/.%2Fa", problem: :bad_path(:dot_segment) }
}

test "a request, a link, a pattern and a prefix are refused for just the same dots" {
  router = router_of([`GET /{x}/{more:rest} page`])
  for (written, value) in dotted_segments(5) {
    params = [text("x", value), rest("more", ["a", value, "b"])]
    var other = Router.new()
    if contains_dots(value) {
      for target in ["/{written}", "/{written}/a", "/a/b/{written}/c"] {
        expect router.find("GET", target) == :bad_path(:dot_segment)
      }

      expect router.link("page", params) fails :bad_path(:dot_segment)
      expect other.add(routes_of(["GET /a[/{written}]"])) fails :bad_pattern(_)
      expect other.mount("/{written}", "", router) fails :bad_pattern(_)
    } else {
      expect params_of(router, "/{written}/a/{written}/b") == params
      expect params_of(router, router.link("page", params)) == params
      expect other.add(routes_of(["GET /a[/{written}]"])) succeeds
      expect other.mount("/{written}", "", router) succeeds
    }
  }
}

test "fixed text hides no dots of a value, wherever they are in it" {
  (before, after) = each(("@", ""), ("", ".png"), ("@", ".png"))
  router = router_of(["GET /{before}\{x}{after}"])
  for (written, value) in dotted_segments(5) {
    found = params_of(router, "/{before}{written}{after}")
    if contains_dots(value) { expect found is none } else { expect found == [text("x", value)] }
  }
}

test "a request whose value would be dots doesn't fit the route" {
  var router = router_of([`GET /@{who} user`, `GET /a/{who}.png`])
  expect params_of(router, "/%40ann") == [text("who", "ann")]
  expect params_of(router, "/@...") == [text("who", "...")]
  for target in ["/@", "/@..", "/@..%2Fsecret", "/a/...png", "/a/a%2F..png"] {
    expect router.find("GET", target) == :not_found and router.find("POST", target) == :not_found
  }

  expect router.find("GET", "/@a%2F..") == :bad_path(:dot_segment)
  expect router.find("POST", "/@ann") == :wrong_method(["GET", "HEAD"])
  expect router.link("user", [text("who", "ann")]) == "/@ann"
  expect router.link("user", [text("who", "ann@b.example")]) == "/@ann@b.example"
  expect router.link("user", [text("who", "..")]) fails :bad_value("who")

  router.add(routes_of([`GET /{owner}`]))
  expect params_of(router, "/@..") == [text("owner", "@..")]
  expect router.link("user", [text("who", "..")]) fails :bad_value("who")
}

test "a link is refused if its value and the fixed text make a bad path" {
  router = router_of([`GET /.{name} hidden`])
  expect router.link("hidden", [text("name", "/a")]) fails :bad_path(:dot_segment)
  expect router.link("hidden", [text("name", "a/")]) == "/.a%2F"
}

test "a link may end with a dot" {
  router = router_of([`GET /wiki/{title} page`])
  expect router.link("page", [text("title", "Acme Inc.")]) == "/wiki/Acme%20Inc."
  expect router.link("page", [text("title", "...")]) == "/wiki/..."
}
