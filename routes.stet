// Matches request paths to typed route patterns, and builds links from the same patterns.

import ./src/forms { Form, Forms, Route, Tie }
import ./src/params { Param, read_params }
import ./src/path { BadPath }
import ./src/pattern { BadPattern }

pub type Router { forms: Forms }

export fn Router.new() -> Router { Router { forms: Forms.new() } }

pub data PatternProblem { pattern: Text, problem: BadPattern }

// Why routes weren't added.
pub type Refusal = bad_method(Text) | bad_pattern(PatternProblem) | tie(Tie)

export fn Refusal.message(self) -> Text {
  match self {
    :bad_method(method) => "\"{method}\" can't be the name of a method"
    :bad_pattern(bad) => "\"{bad.pattern}\" isn't a pattern: {bad.problem}"
    :tie(tie) =>
      "{tie.later.method} {tie.later.pattern} ties with {tie.earlier.pattern}: both fit {tie.path}"
  }
}

// Adds all of the routes, or none of them if one is refused. The router keeps its own copy.
export fn Router.add(edit self, routes: [Route]) fails Refusal {
  var added = List<Form>()
  for route in routes { added.append(compile(route)) }
  @forms.add(added) catch tie { fail Refusal.tie(tie) }
}

fn compile(route: Route) -> List<Form> fails Refusal {
  if not is_token(route.method) { fail Refusal.bad_method(route.method) }
  shapes = pattern.parse(route.pattern) catch problem {
    fail Refusal.bad_pattern(PatternProblem { pattern: route.pattern, problem })
  }

  shapes.map(shape => Form { route, shape })
}

// No request could have a method that isn't one of HTTP's tokens, and it would spoil an Allow
// header.
fn is_token(method: Str) -> Bool {
  not method.is_empty()
    and method.bytes.all(c => c.is_letter() or c.is_digit() or "!#$%&'*+-.^_`|~".has(c))
}

pub data Match {
  handler: Int,
  // In the pattern's order. Those of an optional ending that the path doesn't have are left out.
  params: List<Param>,
}

pub type Outcome =
  | found(Match)
  // The methods that would have worked, in ASCII order, for a 405's Allow header.
  | wrong_method(List<Str>)
  | not_found
  // For a 400.
  | bad_path(BadPath)

// Finds the most specific route for a request. Pass the path as it arrived, with its escapes. Any
// query is ignored. The outcome borrows names from the router, so finish with it before you change
// or free the router.
export fn Router.find(self, method: [u8], target: [u8]) -> Outcome {
  from self

  segments = path.decode(target) catch problem { return :bad_path(problem) }
  if @forms.best(method, segments) is some(form) {
    return :found(Match { handler: form.route.handler, params: read_params(form.shape, segments) })
  }

  methods = @forms.methods(segments)
  if methods.is_empty() { :not_found } else { :wrong_method(methods) }
}
