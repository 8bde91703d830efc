// Terms for the claims on the exports, and then the claims that compare several calls of `find`.

part of routes

spec fn is_valid(route: Route) -> Bool { spells_token(route.method) and is_pattern(route.pattern) }

spec fn have_unique_names(routes: [Route]) -> Bool {
  every later in 0..routes.size, earlier in 0..later {
    routes[later].name == "" or routes[later].name != routes[earlier].name
  }
}

spec fn indexes_names(named: Map<Text, Compiled>, routes: [Route]) -> Bool {
  (every route in routes { route.name == "" or named.has(route.name) })
    and every name, compiled in named {
      name != ""
        and compiled.route.name == name
        and routes.has(compiled.route)
        and spells_shapes(compiled.route.pattern, compiled.shapes)
    }
}

spec data AnyForms { forms: List<Form> }

// Whether the refusal is a true reason why no router can hold these routes.
spec fn is_justified(refusal: Refusal, routes: [Route]) -> Bool {
  match refusal {
    :bad_method(method) => not spells_token(method)
      and any route in routes { route.method == method }
    :bad_pattern(bad) => not is_pattern(bad.pattern)
      and any route in routes { route.pattern == bad.pattern }
    :name_taken(name) => name != "" and any later in 0..routes.size, earlier in 0..later {
      routes[earlier].name == name and routes[later].name == name
    }
    :tie(tie) => any all: AnyForms {
      are_forms_of(all.forms, choices_of(routes)) and tie.is_first_in(all.forms)
    }
  }
}

spec data AnyRoutes { routes: List<Route> }

// Whether these are the group's routes, changed only by the prefixes.
spec fn are_mounted(mounted: [Route], group: [Route], prefix: [u8], name_prefix: [u8]) -> Bool {
  is_prefix(prefix) and mounted.size == group.size and every at, route in group {
    mounted[at].method == route.method
      and mounted[at].handler == route.handler
      and mounted[at].name == (if route.name == "" { [] } else { name_prefix + route.name })
      and is_joined(mounted[at].pattern, prefix, route.pattern)
  }
}

spec fn is_match_of(found: Match, form: Form, segments: [Segment]) -> Bool {
  found.handler == form.route.handler
    and found.name == form.route.name
    and found.pattern == form.route.pattern
    and are_params_of(found.params, form.shape, segments)
}

spec fn is_right(outcome: Outcome, forms: [Form], method: [u8], segments: [Segment]) -> Bool {
  match outcome {
    :found(found) => any form in forms {
      form.wins(forms, answering_method(forms, method, segments), segments)
        and is_match_of(found, form, segments)
    }
    :wrong_method(methods) => methods.size > 0
      and (every at in 1..methods.size { methods[at - 1] < methods[at] })
      and (every form in forms { not form.can_answer(method, segments) })
      and (every form in forms {
        if takes(form.shape, segments) { methods.has(form.route.method) }
      })
      and (if methods.has("GET") { methods.has("HEAD") })
      and (every other in methods {
        any form in forms { form.can_answer(other, segments) }
      })
    :not_found => every form in forms { not takes(form.shape, segments) }
    :bad_path(_) => false
  }
}

spec fn Router.called(self, name: [u8]) -> Compiled? { @named.get(try name.utf8()) }

spec fn Compiled.has_shortest_link(self, target: [u8], params: [Param]) -> Bool {
  any shortest: AnyPath {
    is_shortest_path(shortest.segments, @shapes, params)
      and target == spelling_of(shortest.segments)
  }
}

spec fn matches_back(outcome: Outcome, route: Route, params: [Param]) -> Bool {
  outcome is :found(found)
    and found.name == route.name
    and found.pattern == route.pattern
    and found.handler == route.handler
    and found.params.size == params.size
    and (every param in params { found.params.has(param) })
    and (every param in found.params { params.has(param) })
}

// Whether the problem says what becomes of a request for the link.
spec fn describes(problem: BadLink, outcome: Outcome, route: Route, params: [Param]) -> Bool {
  match outcome {
    :bad_path(reason) => problem == :bad_path(reason)
    :found(found) if found.name != route.name =>
      problem is :shadowed(pattern) and pattern == found.pattern
    else => problem == :values_lost and not matches_back(outcome, route, params)
  }
}

// A monitor that sends HEAD is told of the very page that a browser gets, unless a HEAD route fits.
pub proof fn head_follows_get(router: Router, target: [u8]) {
  spec head = router.find("HEAD", target)
  spec get = router.find("GET", target)
  claim if path.decode(target) returns segments
      and every form in router.forms.all { not form.serves("HEAD", segments) } {
    (head is :found(_)) == (get is :found(_)) and if get is :found(_) { head == get }
  }
}

// A client that's told which methods to use is never misled, and misses none.
pub proof fn allowed_methods_work(router: Router, refused: [u8], other: Str, target: [u8]) {
  claim if router.find(refused, target) is :wrong_method(methods) {
    methods.has(other) == (router.find(other, target) is :found(_))
  }
}

// A request that a route of its own method fits goes to the most specific of those, whatever other
// methods' routes there are. No method but HEAD is found in any other way.
pub proof fn own_method_comes_first(router: Router, method: [u8], target: [u8]) {
  spec all = router.forms.all
  claim if path.decode(target) returns segments
      and (method != "HEAD" or any form in all { form.serves(method, segments) }) {
    if router.find(method, target) is :found(found) {
      any form in all {
        form.wins(all, method, segments) and is_match_of(found, form, segments)
      }
    } else {
      every form in all { not form.serves(method, segments) }
    }
  }
}
