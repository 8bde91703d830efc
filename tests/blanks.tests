// A pattern or a prefix has to escape a space or a control character, and a request needn't.

import ../routes { Router, refusal_message }
import ../src/forms { Route }
import ./helpers { handler_of, params_of, router_of, text }

test "a raw space or control character in a pattern has to be escaped" {
  var router = router_of(["GET /"])
  before = router
  written = each(`/p/{id:int} `, "/about\r", "/a b", "/a\tb", "/a\u{7f}", "/p[/x y]", "/p[/x]\r")
  expect router.add([Route { method: "GET", pattern: written, handler: 1 }]) fails refusal
    and refusal is :bad_pattern(_)
    and refusal_message(refusal).contains("has to be escaped")
  expect router == before
}

test "a raw space or control character is refused wherever it is in a pattern or a prefix" {
  byte = u8(each(each(1..33), 127))
  good = each("/", "/t", `/a%41/v{n:1..9}.x/{w}`, `[/{id:int}[/{f:rest}]]`)
  group = each(Router.new(), router_of(["GET /a"]))
  var router = Router.new()
  for at in 0..=good.size {
    written = "{good[..at]}{Char(byte)}{good[at..]}"
    expect router.add([Route { method: "GET", pattern: written, handler: 0 }]) fails added
      and added is :bad_pattern(bad)
      and bad.pattern == written
      and refusal_message(added).contains("a space or a control character has to be escaped")
      and router.mount(written, "", group) fails mounted
      and mounted == added
    expect router == Router.new()
  }
}

test "a pattern may have any such character escaped, and a request or a link's value has it raw" {
  byte = u8(each(each(1..33), 127))
  (raw, escaped) = ("{Char(byte)}", "%{Int(byte).hex(2).upper_ascii()}")
  var router = Router.new()
  router.mount("/a{escaped}", "", router_of(["GET /{escaped}\{x} page"]))
  link = "/a{escaped}/{escaped}b{escaped}"
  expect params_of(router, each(link, "/a{raw}/{raw}b{raw}")) == [text("x", "b{raw}")]
  expect router.link("page", [text("x", "b{raw}")]) == link
}

test "an escaped space, a colon and a star are fixed text" {
  router = router_of(["GET /a%20b", `GET /my%20{x} mine`, "GET /users/:id", "GET /static/*"])
  expect handler_of(router, "GET", each("/a%20b", "/a b")) == 0
  expect handler_of(router, "GET", "/my%20cat") == 1
  expect params_of(router, "/my%20cat") == [text("x", "cat")]
  expect router.link("mine", [text("x", "a b")]) == "/my%20a%20b"
  expect handler_of(router, "GET", "/users/:id") == 2
    and handler_of(router, "GET", "/static/*") == 3
  expect router.find("GET", each("/users/7", "/static/a")) == :not_found
}
