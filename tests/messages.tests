// A message says what was refused and why, and never has an ASCII control character.

import ../routes { Router, link_message, refusal_message }
import ../src/forms { Route, Tie }
import ./helpers { int, link_refusal, refusal_of, rest, router_of, text }

test "a refusal says what's wrong" {
  expect refusal_of([`GET /users/me/{tab}`, `GET /users/{name}/posts`])
    == `GET /users/{name}/posts ties with /users/me/{tab}: both fit /users/me/posts`
  expect refusal_of(["GET,PUT /"]) == `"GET,PUT" can't be the name of a method`
  expect refusal_of(["GET /a page", "PUT /b page"]) == "two routes are called page"
  expect refusal_of(["GET a"]) == `"a" is malformed: it doesn't begin with a slash`
}

test "a malformed pattern's message is about its own problem" {
  cases = [
    (`/{a.json`, "has to be escaped"),
    (`/{a}.{b}`, "can't have two parameters"),
    (`/{a:rest}.json`, "rest parameter can't have fixed text"),
    (`/v1{a}`, "a digit directly beside"),
    (`/{a}%2F`, "has a slash"),
    (`/{a-b}`, "needs a name"),
    (`/{a}/{a}`, "the same name"),
    (`/{a:float}`, "type has to be"),
    (`/{a:2..1}`, "from a lower"),
    (`/{a:rest}/b`, "after a rest"),
    ("/a[/b", "ending begins with"),
  ]
  for (written, words) in cases {
    expect refusal_of(["GET {written}"]) is some(message) and message.contains(words)
  }

  var router = Router.new()
  expect router.mount("/a/", "", Router.new()) fails refusal
    and refusal_message(refusal).contains("a prefix can't")
}

test link_message {
  :unknown_route        => "no route has that name"
  :unknown_param("id")  => "the route has no parameter called id"
  :repeated_param("id") => "id is given twice"
  :missing_param("id")  => "id is missing"
  :bad_value("id")      => "the value of id doesn't fit its type"
  :bad_path(:zero_byte) => "the path would be refused: it has a zero byte"
  :shadowed("/me")      => "the path would go to /me"
  :values_lost          => "the path wouldn't give the same values back"
}

test "a repeated name is escaped in the message, and the refusal has it as it was given" {
  (name, shown) = each(("a b\nc", "a%20b%0Ac"), ("é", "%C3%A9"), ("team.log", "team.log"))
  var router = Router.new()
  routes = ["/a", "/b"].map(written => Route { method: "GET", pattern: written, handler: 0, name })
  expect router.add(routes) fails refusal
    and refusal == :name_taken(name)
    and refusal_message(refusal) == "two routes are called {shown}"
}

test "an unknown name is refused as it was given, and shown as a link would" (drawn: List<u8>) {
  router = router_of(["GET / home", `GET /u/{who} user`])
  var names: List<List<u8>> = ["page_no", "a\nb"]
  for byte in 0..256 { names.push(drawn + [u8(byte)]) }

  for name in names {
    shown = name.map(c => if c.is_letter() or c.is_digit() or "-._~@:".has(c) {
      "{Char(c)}"
    } else {
      "%{Int(c).hex(2).upper_ascii()}"
    })

    message = "the route has no parameter called {shown.join("")}"
    expect link_refusal(router, "home", [int(name, 1)]) == message

    // It's the same after a good parameter.
    if name == "who" { continue }
    params = [text("who", "ann"), text(name, "1")]
    expect router.link("user", params) fails :unknown_param(held) and held == name
    expect link_refusal(router, "user", params) == message
  }
}

test "a link, a tie's path and a name in a message leave @ and : as they are" {
  router = router_of([`GET /t/{at} time`, `GET /%40%3A/{more:rest} marks`])
  expect router.link("time", [text("at", "12:30 @home")]) == "/t/12:30%20@home"
  expect router.link("marks", [rest("more", ["@", ":"])]) == "/@:/@/:"
  expect link_refusal(router, "time", [int("@a:b", 1)]) == "the route has no parameter called @a:b"
  expect link_message(:repeated_param("@a: b")) == "@a:%20b is given twice"
  expect refusal_of(["GET /%40%3A", "GET /@:"]) == "GET /@: ties with /%40%3A: both fit /@:"
}

test "a refused method's control characters are escaped only in the message" {
  var router = Router.new()
  expect router.add([Route { method: "GET\r\n", pattern: "/", handler: 0 }]) fails refusal
    and refusal == :bad_method("GET\r\n")
    and refusal_message(refusal) == `"GET%0D%0A" can't be the name of a method`
}

test "a refused pattern's or prefix's control characters are escaped only in the message" {
  (written, message) = each(
    (
      "/é\n\{",
      `"/é%0A{" is malformed: a space or a control character has to be escaped, or removed`,
    ),
    ("/a\u{0}", `"/a%00" is malformed: it has a zero byte`),
  )
  var router = Router.new()
  expect router.add([Route { method: "GET", pattern: written, handler: 0 }]) fails added
    and added is :bad_pattern(bad)
    and bad.pattern == written
    and refusal_message(added) == message
  expect router.mount(written, "", Router.new()) fails mounted
    and refusal_message(mounted) == message
}

test "no message has a control character, even for a refusal that the caller made up" {
  byte = each(each(0..32), 127)
  (raw, shown) = ("a{Char(u8(byte))}", "a%{byte.hex(2).upper_ascii()}")
  route = Route { method: raw, pattern: raw, handler: 0 }
  expect refusal_message(:tie(Tie { earlier: route, later: route, path: raw }))
    == "{shown} {shown} ties with {shown}: both fit {shown}"
  expect link_message(:missing_param(raw)) == "{shown} is missing"
  expect link_message(:bad_value(raw)) == "the value of {shown} doesn't fit its type"
  expect link_message(:shadowed(raw)) == "the path would go to {shown}"
}
