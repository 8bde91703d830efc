// Matches request paths to typed route patterns, and builds links from the same patterns.

// A panic would end the daemon that calls this.
must not panic

import ./src/forms { Form, Forms, Route, answering_method, are_forms_of, choices_of }
import ./src/grammar { is_joined, is_pattern, is_prefix, spells_shapes }
import ./src/message { has_no_controls }
import ./src/params {
  BadLink, Param, are_params_of, are_same, is_fault_of, is_shortest_path, read_params, write_params,
}
import ./src/path { BadPath, Segment, spelling_of }
import ./src/pattern
import ./src/refusal { PatternProblem, Refusal }
import ./src/shape { Step, are_nested, is_well_formed, takes }
import ./src/specificity { AnyPath }

// Any number of threads may find routes and build links at once, while none is adding routes.
pub type Router {
  // As they were added, for when this router is mounted as a group.
  routes: List<Route>,
  forms: Forms,
  named: Map<Text, Compiled>,
}
  claim every route in @routes { is_valid(route) }
  // Requests are matched against just what the routes' patterns say.
  claim are_forms_of(@forms.all, choices_of(@routes))
  // A link is built from the one route that has its name.
  claim have_unique_names(@routes) and indexes_names(@named, @routes)

type Compiled { route: Route, shapes: List<List<Step>> } where not shapes.is_empty()
  claim are_nested(@shapes) and every shape in @shapes { is_well_formed(shape) }

spec fn is_valid(route: Route) -> Bool { spells_token(route.method) and is_pattern(route.pattern) }

spec fn have_unique_names(routes: [Route]) -> Bool {
  every later in 0..routes.size, earlier in 0..later {
    routes[later].name == "" or routes[later].name != routes[earlier].name
  }
}

spec fn indexes_names(named: Map<Text, Compiled>, routes: [Route]) -> Bool {
  (every route in routes { route.name == "" or named.has(route.name) })
    and every name, compiled in named {
      name != ""
        and compiled.route.name == name
        and routes.has(compiled.route)
        and spells_shapes(compiled.route.pattern, compiled.shapes)
    }
}

export fn Router.new() -> Router {
  claim result.routes.is_empty()

  Router { routes: [], forms: Forms.new(), named: Map() }
}

spec data AnyForms { forms: List<Form> }

// Whether the refusal is a true reason why no router can hold these routes.
spec fn is_justified(refusal: Refusal, routes: [Route]) -> Bool {
  match refusal {
    :bad_method(method) => not spells_token(method)
      and any route in routes { route.method == method }
    :bad_pattern(bad) => not is_pattern(bad.pattern)
      and any route in routes { route.pattern == bad.pattern }
    :name_taken(name) => name != "" and any later in 0..routes.size, earlier in 0..later {
      routes[earlier].name == name and routes[later].name == name
    }
    :tie(tie) => any all: AnyForms {
      are_forms_of(all.forms, choices_of(routes)) and tie.is_first_in(all.forms)
    }
  }
}

// Adds all of the routes, or none of them if one is refused. The router keeps its own copy.
export fn Router.add(edit self, routes: [Route]) fails Refusal {
  claim if succeeds { @routes == old @routes + routes } else { identical(self, old self) }
  claim if fails refusal { is_justified(refusal, @routes + routes) }

  var added = List<Form>(), named = Map<Text, Compiled>()
  for at, route in routes {
    invariant are_forms_of(added, choices_of(routes[..at]))
    invariant every done in routes[..at] { is_valid(done) }
    invariant indexes_names(named, routes[..at]) and have_unique_names(@routes + routes[..at])

    prove (@routes + routes)[@routes.size + at] == route
    shapes = shapes_of(route)
    prove choices_of(routes[..at + 1]) == choices_of(routes[..at]) + route.choices()
    for done, shape in shapes {
      invariant are_forms_of(added, choices_of(routes[..at]) + route.choices()[..done])

      added.push(Form(route, shape))
    }

    if route.name.is_empty() { continue }
    if @named.has(route.name) or named.has(route.name) { fail Refusal.name_taken(route.name) }
    named[route.name] = Compiled { route, shapes }
  }

  spec all = AnyForms { forms: @forms.all + added }
  prove choices_of(@routes + routes) == choices_of(@routes) + choices_of(routes)
  prove are_forms_of(all.forms, choices_of(@routes + routes))
  @forms.add(added) catch tie { fail Refusal.tie(tie) }
  for name, compiled in named {
    invariant every other: Text {
      @named.get(other)
        == if named.has(other) and not _rest.has(other) {
          named.get(other)
        } else {
          (old @named).get(other)
        }
    }

    @named[name] = compiled
  }

  @routes.extend(routes)
}

spec data AnyRoutes { routes: List<Route> }

// Whether these are the group's routes, changed only by the prefixes.
spec fn are_mounted(mounted: [Route], group: [Route], prefix: [u8], name_prefix: [u8]) -> Bool {
  is_prefix(prefix) and mounted.size == group.size and every at, route in group {
    mounted[at].method == route.method
      and mounted[at].handler == route.handler
      and mounted[at].name == (if route.name == "" { [] } else { name_prefix + route.name })
      and is_joined(mounted[at].pattern, prefix, route.pattern)
  }
}

// Adds a copy of each of the group's routes under a prefix such as /teams/{team}, or adds none if
// one is refused. The group's / becomes the prefix itself, and `name_prefix` goes before each name.
// The group has to be another router, which can then be mounted again, or freed.
export fn Router.mount(edit self, prefix: Str, name_prefix: Str, group: Router) fails Refusal {
  spec held = old @routes
  claim if succeeds {
    held.is_prefix_of(@routes)
      and are_mounted(@routes[held.size..], group.routes, prefix, name_prefix)
  } else {
    identical(self, old self)
  }

  claim if fails refusal {
    if is_prefix(prefix) {
      any mounted: AnyRoutes {
        are_mounted(mounted.routes, group.routes, prefix, name_prefix)
          and is_justified(refusal, held + mounted.routes)
      }
    } else {
      refusal is :bad_pattern(bad) and bad.pattern == prefix
    }
  }

  pattern.check_prefix(prefix) catch problem {
    fail Refusal.bad_pattern(PatternProblem { pattern: prefix, problem })
  }

  routes = group.routes.map(route => Route {
    ..route,
    pattern: pattern.join(prefix, route.pattern),
    name: if route.name.is_empty() { "" } else { name_prefix + route.name },
  })

  spec mounted = AnyRoutes { routes }
  prove are_mounted(mounted.routes, group.routes, prefix, name_prefix)
  @add(routes)
}

fn shapes_of(route: Route) -> List<List<Step>> fails Refusal {
  claim if succeeds {
    not result.is_empty() and spells_shapes(route.pattern, result)
  }

  claim if succeeds {
    are_nested(result) and every shape in result { is_well_formed(shape) }
  }

  claim succeeds == is_valid(route)
  claim if fails refusal { is_justified(refusal, [route]) }

  if not is_token(route.method) { fail Refusal.bad_method(route.method) }
  pattern.parse(route.pattern) catch problem {
    fail Refusal.bad_pattern(PatternProblem { pattern: route.pattern, problem })
  }
}

// No request could have a method that isn't one of HTTP's tokens, and it would spoil an Allow
// header.
fn is_token(method: Str) -> Bool {
  claim result == spells_token(method)

  not method.is_empty()
    and method.bytes.all(c => c.is_letter() or c.is_digit() or "!#$%&'*+-.^_`|~".has(c))
}

// As RFC 9110 describes one: visible ASCII characters, none of which is a delimiter.
spec fn spells_token(method: [u8]) -> Bool {
  method.size > 0 and every c in method {
    0x21 <= c <= 0x7e and c is not '"' | '(' | ')' | ',' | '/' | ':'..='@' | '['..=']' | '{' | '}'
  }
}

pub data Match {
  handler: Int,
  // It's bytes, as `link` takes it.
  name: [u8],
  // The whole pattern, as for a log.
  pattern: Str,
  // In the pattern's order. Those of an optional ending that the path doesn't have are left out.
  params: List<Param>,
}

pub type Outcome =
  | found(Match)
  // The methods that would have worked, in ASCII order, for a 405's Allow header. HEAD is among
  // them whenever GET is.
  | wrong_method(List<Str>)
  | not_found
  // For a 400.
  | bad_path(BadPath)

spec fn is_match_of(found: Match, form: Form, segments: [Segment]) -> Bool {
  found.handler == form.route.handler
    and found.name == form.route.name
    and found.pattern == form.route.pattern
    and are_params_of(found.params, form.shape, segments)
}

spec fn is_right(outcome: Outcome, forms: [Form], method: [u8], segments: [Segment]) -> Bool {
  match outcome {
    :found(found) => any form in forms {
      form.wins(forms, answering_method(forms, method, segments), segments)
        and is_match_of(found, form, segments)
    }
    :wrong_method(methods) => methods.size > 0
      and (every at in 1..methods.size { methods[at - 1] < methods[at] })
      and (every form in forms { not form.can_answer(method, segments) })
      and (every form in forms {
        if takes(form.shape, segments) { methods.has(form.route.method) }
      })
      and (if methods.has("GET") { methods.has("HEAD") })
      and (every other in methods {
        any form in forms { form.can_answer(other, segments) }
      })
    :not_found => every form in forms { not takes(form.shape, segments) }
    :bad_path(_) => false
  }
}

// Finds the most specific route for a request. A HEAD request that no HEAD route fits gets the
// match that GET would. Pass the path as it arrived, with its escapes. Any query is ignored. The
// outcome borrows strings from the router, so finish with it before you change or free the router.
export fn Router.find(self, method: [u8], target: [u8]) -> Outcome {
  from self
  claim terminates
  claim never panics
  claim if path.decode(target) returns segments { is_right(result, @forms.all, method, segments) }
  claim if path.decode(target) fails problem { result == :bad_path(problem) }
  claim if result is :found(found) {
    every param in found.params { param.value.is_harmless() }
  }

  segments = path.decode(target) catch problem { return :bad_path(problem) }
  if @forms.choose(method, segments) is some(form) {
    return :found(Match {
      handler: form.route.handler,
      name: form.route.name,
      pattern: form.route.pattern,
      params: read_params(form.shape, segments),
    })
  }

  methods = @forms.methods(segments)
  if methods.is_empty() { :not_found } else { :wrong_method(methods) }
}

// A monitor that sends HEAD is told of the very page that a browser gets, unless a HEAD route fits.
pub proof fn head_follows_get(router: Router, target: [u8]) {
  spec head = router.find("HEAD", target)
  spec get = router.find("GET", target)
  claim if path.decode(target) returns segments
      and every form in router.forms.all { not form.serves("HEAD", segments) } {
    (head is :found(_)) == (get is :found(_)) and if get is :found(_) { head == get }
  }
}

// A client that's told which methods to use is never misled, and misses none.
pub proof fn allowed_methods_work(router: Router, refused: [u8], other: Str, target: [u8]) {
  claim if router.find(refused, target) is :wrong_method(methods) {
    methods.has(other) == (router.find(other, target) is :found(_))
  }
}

// A request that a route of its own method fits goes to the most specific of those, whatever other
// methods' routes there are. No method but HEAD is found in any other way.
pub proof fn own_method_comes_first(router: Router, method: [u8], target: [u8]) {
  spec all = router.forms.all
  claim if path.decode(target) returns segments
      and (method != "HEAD" or any form in all { form.serves(method, segments) }) {
    if router.find(method, target) is :found(found) {
      any form in all {
        form.wins(all, method, segments) and is_match_of(found, form, segments)
      }
    } else {
      every form in all { not form.serves(method, segments) }
    }
  }
}

spec fn Router.called(self, name: [u8]) -> Compiled? { @named.get(try name.utf8()) }

spec fn Compiled.has_shortest_link(self, target: [u8], params: [Param]) -> Bool {
  any shortest: AnyPath {
    is_shortest_path(shortest.segments, @shapes, params)
      and target == spelling_of(shortest.segments)
  }
}

spec fn matches_back(outcome: Outcome, route: Route, params: [Param]) -> Bool {
  outcome is :found(found)
    and found.name == route.name
    and found.pattern == route.pattern
    and found.handler == route.handler
    and found.params.size == params.size
    and (every param in params { found.params.has(param) })
    and (every param in found.params { params.has(param) })
}

// Whether the problem says what becomes of a request for the link.
spec fn describes(problem: BadLink, outcome: Outcome, route: Route, params: [Param]) -> Bool {
  match outcome {
    :bad_path(reason) => problem == :bad_path(reason)
    :found(found) if found.name != route.name =>
      problem is :shadowed(pattern) and pattern == found.pattern
    else => problem == :values_lost and not matches_back(outcome, route, params)
  }
}

// Builds a path that `find` takes back to the named route and these values, under the route's own
// method. The parameters may be in any order, and the path has only the optional endings that they
// need. Names and values may be any bytes. A route that's added later may take the path over.
export fn Router.link(self, name: [u8], params: [Param]) -> Text fails BadLink {
  claim if succeeds {
    @called(name) is some(compiled)
      and compiled.route.name == name
      and compiled.has_shortest_link(result, params)
      and matches_back(@find(compiled.route.method, result), compiled.route, params)
  }

  // No good link is refused.
  claim every target: [u8] {
    if @called(name) is some(compiled)
        and compiled.has_shortest_link(target, params)
        and matches_back(@find(compiled.route.method, target), compiled.route, params) {
      succeeds and result == target
    }
  }

  // A refusal's reason is true, either of the parameters or of the path that they make.
  claim if fails problem and @called(name) is some(compiled) {
    is_fault_of(problem, compiled.shapes, params) or any target: Text {
      compiled.has_shortest_link(target, params)
        and describes(problem, @find(compiled.route.method, target), compiled.route, params)
    }
  }

  claim (fails :unknown_route) == (name == "" or every route in @routes { route.name != name })
  claim (fails :unknown_route) == (@called(name) is none)

  proof forms.forms_have_given_routes(@forms.all, @routes)
  text = name.utf8() else fail BadLink.unknown_route
  compiled = @named.get(text) else fail BadLink.unknown_route
  link = path.encode(write_params(compiled.shapes, params))

  // There's only one shortest link, so whatever becomes of this one settles the claims.
  prove every target: [u8] {
    compiled.has_shortest_link(target, params) == (target == link)
  }

  // Only the whole router knows where a path goes, so ask it as a request would.
  match @find(compiled.route.method, link) {
    :found(found) if found.name != name => fail BadLink.shadowed(found.pattern)
    :found(found) if are_same(found.params, params) => {}
    :bad_path(problem) => fail BadLink.bad_path(problem)
    :found(_) | :wrong_method(_) | :not_found => fail BadLink.values_lost
  }

  link
}

// Says why routes weren't added, in one line for a log.
export fn refusal_message(refusal: Refusal) -> Text {
  claim has_no_controls(result)

  message.for_refusal(refusal)
}

// Says why a link was refused, in one line for a log.
export fn link_message(problem: BadLink) -> Text {
  claim has_no_controls(result)

  message.for_link(problem)
}
