// What the tests of the whole router share.

import ../routes { Router, link_message, refusal_message }
import ../src/forms { Route }
import ../src/params { Param, Value }

pub const uuid = "123e4567-e89b-12d3-a456-426614174000"

// Each line is a method, a pattern and perhaps a name. Its handler is its position.
pub fn routes_of(lines: [Str]) -> List<Route> {
  var routes = List<Route>()
  for handler, line in lines {
    words = line.words().list()
    routes.push(Route { method: words[0], pattern: words[1], handler, name: words.get(2) else "" })
  }

  routes
}

pub fn router_of(lines: [Str]) -> Router {
  var router = Router.new()
  router.add(routes_of(lines))
  router
}

// The test that calls this runs once for each order of adding the routes.
pub fn router_in_each_order(lines: [Str]) -> Router {
  var left = routes_of(lines), router = Router.new()
  while not left.is_empty() { router.add([left.remove(each(0..left.size))]) }
  router
}

pub fn handler_of(router: Router, method: Str, target: Str) -> Int? {
  if router.find(method, target) is :found(found) { found.handler } else { none }
}

pub fn params_of(router: Router, target: Str, method: Str = "GET") -> List<Param>? {
  if router.find(method, target) is :found(found) { found.params } else { none }
}

pub fn refusal_of(lines: [Str]) -> Text? {
  _ = router_of(lines) catch refusal { return refusal_message(refusal) }
  none
}

pub fn link_refusal(router: Router, name: Str, params: [Param]) -> Text? {
  _ = router.link(name, params) catch problem { return link_message(problem) }
  none
}

pub fn int(name: [u8], number: Int) -> Param { Param { name: copy name, value: :int(number) } }

pub fn text(name: [u8], value: Str) -> Param {
  Param { name: copy name, value: :text(copy value.bytes) }
}

pub fn rest(name: [u8], segments: [Str]) -> Param {
  Param { name: copy name, value: Value.segments(segments.map(segment => copy segment.bytes)) }
}

// Whether it has . or .. as a whole piece. This judges the router's own checks for dots, so it
// mustn't call them.
pub fn contains_dots(value: [u8]) -> Bool {
  between_slashes = concat(["/", value, "/"])
  between_slashes.contains("/./") or between_slashes.contains("/../")
}
