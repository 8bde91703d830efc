// Matches request paths to typed route patterns, and builds links from the same patterns.
// AGENTS.md explains the words that the code uses, such as form, shape, step and slot.

// A panic would end the daemon that calls this.
must not panic

part src/proofs/routes

import ./src/forms { Form, Forms, Route, answering_method, are_forms_of, choices_of }
import ./src/grammar { is_joined, is_pattern, is_prefix, spells_shapes }
import ./src/message { has_no_controls }
import ./src/method { is_token, spells_token }
import ./src/params {
  BadLink, Param, are_params_of, are_same, is_fault_of, is_shortest_path, read_params, write_params,
}
import ./src/path { BadPath, Segment, spelling_of }
import ./src/pattern
import ./src/refusal { PatternProblem, Refusal }
import ./src/shape { Step, are_nested, is_well_formed, takes }
import ./src/specificity { AnyPath }

// Any number of threads may find routes and build links at once, while none is adding routes.
pub type Router {
  // As they were added, for when this router is mounted as a group.
  routes: List<Route>,
  forms: Forms,
  named: Map<Text, Compiled>,
}
  claim every route in @routes { is_valid(route) }
  // Requests are matched against just what the routes' patterns say.
  claim are_forms_of(@forms.all, choices_of(@routes))
  // A link is built from the one route that has its name.
  claim have_unique_names(@routes) and indexes_names(@named, @routes)

type Compiled { route: Route, shapes: List<List<Step>> } where not shapes.is_empty()
  claim are_nested(@shapes) and every shape in @shapes { is_well_formed(shape) }

pub data Match {
  handler: Int,
  // It's bytes, as `link` takes it.
  name: [u8],
  // The whole pattern, as for a log.
  pattern: Str,
  // In the pattern's order. Those of an optional ending that the path doesn't have are left out.
  params: List<Param>,
}

pub type Outcome =
  | found(Match)
  // The methods that would have worked, in ASCII order, for a 405's Allow header. HEAD is among
  // them whenever GET is.
  | wrong_method(List<Str>)
  | not_found
  // For a 400.
  | bad_path(BadPath)

export fn Router.new() -> Router {
  claim result.routes.is_empty()

  Router { routes: [], forms: Forms.new(), named: Map() }
}

// Adds all of the routes, or none of them if one is refused. The router keeps its own copy.
export fn Router.add(edit self, routes: [Route]) fails Refusal {
  claim if succeeds { @routes == old @routes + routes } else { identical(self, old self) }
  claim if fails refusal { is_justified(refusal, @routes + routes) }

  var added = List<Form>(), named = Map<Text, Compiled>()
  for at, route in routes {
    invariant are_forms_of(added, choices_of(routes[..at]))
    invariant every done in routes[..at] { is_valid(done) }
    invariant indexes_names(named, routes[..at]) and have_unique_names(@routes + routes[..at])

    prove (@routes + routes)[@routes.size + at] == route
    shapes = shapes_of(route)
    prove choices_of(routes[..at + 1]) == choices_of(routes[..at]) + route.choices()
    for done, shape in shapes {
      invariant are_forms_of(added, choices_of(routes[..at]) + route.choices()[..done])

      added.push(Form(route, shape))
    }

    if route.name.is_empty() { continue }
    if @named.has(route.name) or named.has(route.name) { fail Refusal.name_taken(route.name) }
    named[route.name] = Compiled { route, shapes }
  }

  spec all = AnyForms { forms: @forms.all + added }
  prove choices_of(@routes + routes) == choices_of(@routes) + choices_of(routes)
  prove are_forms_of(all.forms, choices_of(@routes + routes))
  @forms.add(added) catch tie { fail Refusal.tie(tie) }
  for name, compiled in named {
    invariant every other: Text {
      @named.get(other)
        == if named.has(other) and not _rest.has(other) {
          named.get(other)
        } else {
          (old @named).get(other)
        }
    }

    @named[name] = compiled
  }

  @routes.extend(routes)
}

// Adds a copy of each of the group's routes under a prefix such as /teams/{team}, or adds none if
// one is refused. The group's / becomes the prefix itself, and `name_prefix` goes before each name.
// The group has to be another router, which can then be mounted again, or freed.
export fn Router.mount(edit self, prefix: Str, name_prefix: Str, group: Router) fails Refusal {
  spec held = old @routes
  claim if succeeds {
    held.is_prefix_of(@routes)
      and are_mounted(@routes[held.size..], group.routes, prefix, name_prefix)
  } else {
    identical(self, old self)
  }

  claim if fails refusal {
    if is_prefix(prefix) {
      any mounted: AnyRoutes {
        are_mounted(mounted.routes, group.routes, prefix, name_prefix)
          and is_justified(refusal, held + mounted.routes)
      }
    } else {
      refusal is :bad_pattern(bad) and bad.pattern == prefix
    }
  }

  pattern.check_prefix(prefix) catch problem {
    fail Refusal.bad_pattern(PatternProblem { pattern: prefix, problem })
  }

  routes = group.routes.map(route => Route {
    ..route,
    pattern: pattern.join(prefix, route.pattern),
    name: if route.name.is_empty() { "" } else { name_prefix + route.name },
  })

  spec mounted = AnyRoutes { routes }
  prove are_mounted(mounted.routes, group.routes, prefix, name_prefix)
  @add(routes)
}

// Finds the most specific route for a request. A HEAD request that no HEAD route fits gets the
// match that GET would. Pass the path as it arrived, with its escapes. Any query is ignored. The
// outcome borrows strings from the router, so finish with it before you change or free the router.
export fn Router.find(self, method: [u8], target: [u8]) -> Outcome {
  from self
  claim terminates
  claim never panics
  claim if path.decode(target) returns segments { is_right(result, @forms.all, method, segments) }
  claim if path.decode(target) fails problem { result == :bad_path(problem) }
  claim if result is :found(found) {
    every param in found.params { param.value.is_harmless() }
  }

  segments = path.decode(target) catch problem { return :bad_path(problem) }
  if @forms.choose(method, segments) is some(form) {
    return :found(Match {
      handler: form.route.handler,
      name: form.route.name,
      pattern: form.route.pattern,
      params: read_params(form.shape, segments),
    })
  }

  methods = @forms.methods(segments)
  if methods.is_empty() { :not_found } else { :wrong_method(methods) }
}

// Builds a path that `find` takes back to the named route and these values, under the route's own
// method. The parameters may be in any order, and the path has only the optional endings that they
// need. Names and values may be any bytes. A route that's added later may take the path over.
export fn Router.link(self, name: [u8], params: [Param]) -> Text fails BadLink {
  claim if succeeds {
    @called(name) is some(compiled)
      and compiled.route.name == name
      and compiled.has_shortest_link(result, params)
      and matches_back(@find(compiled.route.method, result), compiled.route, params)
  }

  // No good link is refused.
  claim every target: [u8] {
    if @called(name) is some(compiled)
        and compiled.has_shortest_link(target, params)
        and matches_back(@find(compiled.route.method, target), compiled.route, params) {
      succeeds and result == target
    }
  }

  // A refusal's reason is true, either of the parameters or of the path that they make.
  claim if fails problem and @called(name) is some(compiled) {
    is_fault_of(problem, compiled.shapes, params) or any target: Text {
      compiled.has_shortest_link(target, params)
        and describes(problem, @find(compiled.route.method, target), compiled.route, params)
    }
  }

  claim (fails :unknown_route) == (name == "" or every route in @routes { route.name != name })
  claim (fails :unknown_route) == (@called(name) is none)

  proof forms.forms_have_given_routes(@forms.all, @routes)
  text = name.utf8() else fail BadLink.unknown_route
  compiled = @named.get(text) else fail BadLink.unknown_route
  link = path.encode(write_params(compiled.shapes, params))

  // There's only one shortest link, so whatever becomes of this one settles the claims.
  prove every target: [u8] {
    compiled.has_shortest_link(target, params) == (target == link)
  }

  // Only the whole router knows where a path goes, so ask it as a request would.
  match @find(compiled.route.method, link) {
    :found(found) if found.name != name => fail BadLink.shadowed(found.pattern)
    :found(found) if are_same(found.params, params) => {}
    :bad_path(problem) => fail BadLink.bad_path(problem)
    :found(_) | :wrong_method(_) | :not_found => fail BadLink.values_lost
  }

  link
}

// Says why routes weren't added, in one line for a log.
export fn refusal_message(refusal: Refusal) -> Text {
  claim has_no_controls(result)

  message.for_refusal(refusal)
}

// Says why a link was refused, in one line for a log.
export fn link_message(problem: BadLink) -> Text {
  claim has_no_controls(result)

  message.for_link(problem)
}

fn shapes_of(route: Route) -> List<List<Step>> fails Refusal {
  claim if succeeds {
    not result.is_empty() and spells_shapes(route.pattern, result)
  }

  claim if succeeds {
    are_nested(result) and every shape in result { is_well_formed(shape) }
  }

  claim succeeds == is_valid(route)
  claim if fails refusal { is_justified(refusal, [route]) }

  if not is_token(route.method) { fail Refusal.bad_method(route.method) }
  pattern.parse(route.pattern) catch problem {
    fail Refusal.bad_pattern(PatternProblem { pattern: route.pattern, problem })
  }
}
