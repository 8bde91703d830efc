// Holds routes of which no two tie, and picks the most specific one for a request.

import ./path { Segment }
import ./shape { Step, fits }
import ./specificity { covers, shared_path, ties }
import ./tree { Tree }

pub data Route {
  // Such as GET. It's compared exactly.
  method: Text,
  // Such as /users/{id:int}.
  pattern: Text,
  // Any number that means something to the caller. Routes may share one.
  handler: Int,
  // What links call the route. It's unique, or empty for a route that needs no links.
  name: Text = "",
}

// A route has a form for each place where its pattern may end. Each competes by itself.
pub data Form { route: Route, shape: List<Step> }

// Two routes that both fit `path`, where neither is more specific than the other.
pub data Tie { earlier: Route, later: Route, path: Text }

// The tree knows each form by its position in `all`.
pub type Forms { all: List<Form>, tree: Tree }

pub fn Forms.new() -> Forms { Forms { all: [], tree: Tree.new() } }

// Adds all of the forms, or none of them if one would tie.
pub fn Forms.add(edit self, take added: List<Form>) fails Tie {
  for at, form in added {
    refuse_tie(@all, form)
    refuse_tie(added[..at], form)
  }

  for form in take added {
    @tree.insert(form.shape, @all.size)
    @all.push(form)
  }
}

fn refuse_tie(earlier: [Form], form: Form) fails Tie {
  for other in earlier {
    if other.route.method == form.route.method and ties(other.shape, form.shape) {
      both = shared_path(other.shape, form.shape)
      fail Tie { earlier: other.route, later: form.route, path: path.encode(both) }
    }
  }
}

// Returns the most specific form that fits the request.
pub fn Forms.best(self, method: [u8], segments: [Segment]) -> read Form? {
  from self

  // Since none tie, of any two that fit, one covers the other. So their order doesn't matter.
  var best: Size? = none
  for id in @tree.candidates(segments) {
    form = @all[id]
    if form.route.method != method or not fits(form.shape, segments) { continue }
    if best is some(rival) and not covers(@all[rival].shape, form.shape) { continue }
    best = id
  }

  @all[try best]
}

// Returns each method that has a route for the path, in ASCII order.
pub fn Forms.methods(self, segments: [Segment]) -> List<Str> {
  from self

  var methods = List<Str>()
  for id in @tree.candidates(segments) {
    form = @all[id]
    if fits(form.shape, segments) { methods.push_unique(form.route.method) }
  }

  methods.sort()
  methods
}
