// Holds routes of which no two tie, and picks the most specific one for a request.

import ./grammar { sections_of, spells_steps, written_steps }
import ./path { Dotless, Segment, is_request, reads_as }
import ./shape { Step, fits, is_well_formed, takes }
import ./specificity {
  AnyPath, are_tied, both_take, covers, includes, is_more_specific, shared_path, ties,
}
import ./tree { Tree, may_overlap }

pub data Route {
  // Such as GET. It's compared exactly, but a GET route also answers HEAD where no HEAD route fits.
  method: Text,
  // Such as /users/{id:int}.
  pattern: Text,
  // Any number that means something to the caller. Routes may share one.
  handler: Int,
  // What links call the route. It's unique, or empty for a route that needs no links.
  name: Text = "",
}

// A route has a form for each place where its pattern may end. Each competes by itself.
pub type Form { pub readonly route: Route, pub readonly shape: List<Step> }
  claim is_well_formed(@shape)

pub fn Form.new(take route: Route, take shape: List<Step>) -> Form {
  proved require is_well_formed(shape)

  Form { route, shape }
}

// A route with one choice of its endings, as it's written.
pub spec data Choice { route: Route, written: List<List<u8>> }

pub spec fn Route.choices(self) -> List<Choice> {
  range_list(0, sections_of(@pattern).size)
    .map(endings => Choice { route: self, written: written_steps(@pattern, endings) })
}

pub spec fn choices_of(routes: [Route]) -> List<Choice> {
  routes.flat_map(route => route.choices())
}

// Whether there's a form for each choice, in order, and there are no others.
pub spec fn are_forms_of(forms: [Form], choices: [Choice]) -> Bool {
  forms.size == choices.size and every at, form in forms {
    form.route == choices[at].route and spells_steps(choices[at].written, form.shape)
  }
}

pub proof fn forms_have_given_routes(forms: [Form], routes: [Route]) {
  require are_forms_of(forms, choices_of(routes))
  claim every form in forms { routes.has(form.route) }
}

// A route has the same forms in any router that holds it. With `order_is_ignored`, this shows that
// the same routes have the same winners.
pub proof fn routes_decide_forms(
  forms: [Form],
  routes: [Route],
  others: [Form],
  shuffled: [Route],
) {
  require are_forms_of(forms, choices_of(routes)), are_forms_of(others, choices_of(shuffled))
  require every route in routes { shuffled.has(route) }
  claim every form in forms { others.has(form) }

  prove every choice in choices_of(routes) { choices_of(shuffled).has(choice) }
  prove every at in 0..forms.size, other in 0..others.size {
    if choices_of(routes)[at] == choices_of(shuffled)[other] { forms[at] == others[other] }
  } by {
    written = choices_of(routes)[at].written
    prove every step in 0..written.size { forms[at].shape[step] == others[other].shape[step] } by {
      grammar.spelling_has_one_meaning(
        written[step],
        forms[at].shape[step],
        others[other].shape[step],
      )
    }
  }
}

// Two routes that both fit `path`, where neither is more specific than the other.
pub data Tie { earlier: Route, later: Route, path: Text }

// The tree knows each form by its position in `all`.
pub type Forms { pub readonly all: List<Form>, tree: Tree }
  claim has_no_ties(@all)
  claim is_index(@tree, @all)

spec fn clash(a: Form, b: Form) -> Bool {
  a.route.method == b.route.method and are_tied(a.shape, b.shape)
}

spec fn has_no_ties(forms: [Form]) -> Bool {
  every later in 0..forms.size {
    every earlier in 0..later { not clash(forms[earlier], forms[later]) }
  }
}

// Whether the first `count` forms clash with none of those after them.
spec fn have_no_later_ties(forms: [Form], count: Int) -> Bool {
  every later in 0..forms.size {
    every earlier in 0..min(later, count) { not clash(forms[earlier], forms[later]) }
  }
}

// Whether the tie is between these two forms, which clash, and its path is a request for both.
spec fn Tie.shows(self, earlier: Form, later: Form) -> Bool {
  @earlier == earlier.route
    and @later == later.route
    and clash(earlier, later)
    and any request: AnyPath {
      reads_as(@path, request.segments) and both_take(earlier.shape, later.shape, request.segments)
    }
}

// Whether the tie shows the first of the forms that clashes with a later one.
pub spec fn Tie.is_first_in(self, forms: [Form]) -> Bool {
  any earlier in 0..forms.size, later in earlier + 1..forms.size {
    @shows(forms[earlier], forms[later]) and have_no_later_ties(forms, earlier)
  }
}

spec fn is_index(tree: Tree, forms: [Form]) -> Bool {
  tree.has_ids_below(forms.size) and every id in 0..forms.size { tree.lists(forms[id].shape, id) }
}

pub spec fn Form.serves(self, method: [u8], segments: [Segment]) -> Bool {
  @route.method == method and takes(@shape, segments)
}

// Whether the form could answer the request, under its own method or as a GET route does for HEAD.
pub spec fn Form.can_answer(self, method: [u8], segments: [Segment]) -> Bool {
  @serves(method, segments) or method == "HEAD" and @serves("GET", segments)
}

// The method whose forms compete for the request.
pub spec fn answering_method(forms: [Form], method: [u8], segments: [Segment]) -> [u8] {
  is_served = any form in forms { form.serves(method, segments) }
  if method == "HEAD" and not is_served { "GET" } else { method }
}

// Whether the form serves the request, and is more specific than each other one that does. This
// says nothing about the order of the forms.
pub spec fn Form.wins(self, forms: [Form], method: [u8], segments: [Segment]) -> Bool {
  forms.has(self) and @serves(method, segments) and every other in forms {
    if other != self and other.serves(method, segments) { is_more_specific(@shape, other.shape) }
  }
}

// The same forms have the same winner, in whatever order they were added.
pub proof fn order_is_ignored(
  forms: [Form],
  shuffled: [Form],
  a: Form,
  b: Form,
  method: [u8],
  segments: [Segment],
) {
  require every form in forms { shuffled.has(form) }, every form in shuffled { forms.has(form) }
  claim if a.wins(forms, method, segments) and b.wins(shuffled, method, segments) { a == b }
}

// A winner takes no path that a route it beats wouldn't, so a catch-all never hides a narrower
// route.
pub proof fn winner_is_narrowest(
  forms: [Form],
  winner: Form,
  loser: Form,
  method: [u8],
  segments: [Segment],
) {
  require winner.wins(forms, method, segments), forms.has(loser), loser.serves(method, segments)
  claim every other: [Segment] {
    if is_request(other) and takes(winner.shape, other) { takes(loser.shape, other) }
  }
}

pub fn Forms.new() -> Forms { Forms { all: [], tree: Tree.new() } }

// Adds all of the forms, or none of them if one would tie.
pub fn Forms.add(edit self, added: [Form]) fails Tie {
  claim succeeds == has_no_ties(old @all + added)
  claim if succeeds { @all == old @all + added } else { identical(self, old self) }
  claim if fails tie { tie.is_first_in(@all + added) }

  // The forms that are held were added first, so a tie with one of them is the one to show.
  if @first_tie_with(added) is some(tie) { fail tie }
  if first_tie_among(added) is some(tie) { fail tie }

  for form in added {
    @tree.insert(form.shape, @all.size)
    @all.push(form)
  }
}

// Returns the tie of the first form that's held and clashes with a new one. It searches from each
// new form, since going through those that are held would make a large router slow to add to.
fn Forms.first_tie_with(self, added: [Form]) -> Tie? {
  claim (result is none) == have_no_later_ties(@all + added, @all.size)
  claim if result is some(tie) { tie.is_first_in(@all + added) }

  var first: (Size, Size)? = none
  for at, later in added {
    invariant if first is some((id, other)) {
      id < @all.size and other < at and clash(@all[id], added[other])
    }

    invariant every id in 0..(first?.0 else @all.size), seen in 0..at {
      not clash(@all[id], added[seen])
    }

    if later.first_rival(@all, @tree, 0, first?.0 else @all.size) is some(id) { first = (id, at) }
  }

  (id, at) = try first
  tie_of(@all[id], added[at])
}

// Returns the tie of the first of the forms that clashes with a later one.
fn first_tie_among(forms: [Form]) -> Tie? {
  claim (result is none) == has_no_ties(forms)
  claim if result is some(tie) { tie.is_first_in(forms) }

  // They get an index of their own, since a refusal has to leave the router's as it was.
  var tree = Tree.new()
  for id, form in forms {
    invariant is_index(tree, forms[..id])

    tree.insert(form.shape, id)
  }

  for at, earlier in forms {
    // No form before this one has a tie, so the first that's found is the one to show.
    invariant have_no_later_ties(forms, at)

    if earlier.first_rival(forms, tree, at + 1, forms.size) is some(id) {
      return tie_of(earlier, forms[id])
    }
  }

  none
}

// Returns the first position in start..end of a form that clashes with this one.
fn Form.first_rival(self, forms: [Form], tree: Tree, start: Size, end: Size) -> Size? {
  proved require is_index(tree, forms), end <= forms.size
  claim if result is some(id) {
    start <= id < end and clash(self, forms[id]) and clash(forms[id], self)
  }

  claim every id in start..(result else end) {
    not clash(self, forms[id]) and not clash(forms[id], self)
  }

  // Forms that clash share a path, so the tree misses none of them.
  ids = tree.neighbors(@shape)
  prove every id in 0..forms.size {
    if clash(self, forms[id]) or clash(forms[id], self) { ids.has(id) }
  } by {
    tied_shapes_are_neighbors(forms[id].shape, @shape)
  }

  var first: Size? = none
  for seen, id in ids {
    invariant every done in ids[..seen] {
      if start <= done < (first else end) {
        not clash(self, forms[done]) and not clash(forms[done], self)
      }
    }

    if start <= id < (first else end) and @clashes(forms[id]) { first = id }
  }

  first
}

proof fn tied_shapes_are_neighbors(a: [Step], b: [Step]) {
  claim if are_tied(a, b) or are_tied(b, a) { may_overlap(b, a) }
}

fn Form.clashes(self, other: Form) -> Bool {
  claim result == clash(self, other) and result == clash(other, self)
  claim if result { may_overlap(@shape, other.shape) }

  @route.method == other.route.method and ties(@shape, other.shape)
}

fn tie_of(earlier: Form, later: Form) -> Tie {
  proved require clash(earlier, later)
  claim result.shows(earlier, later)

  both = shared_path(earlier.shape, later.shape)
  Tie { earlier: earlier.route, later: later.route, path: path.encode(both) }
}

// Returns the positions of the forms that the path fits, under any method.
fn Forms.fitting(self, segments: [Segment]) -> List<Size> {
  proved require is_request(segments)
  claim every id in result { id < @all.size and takes(@all[id].shape, segments) }
  claim every id in 0..@all.size {
    if takes(@all[id].shape, segments) { result.has(id) }
  }

  request = Dotless(segments)
  var ids = @tree.candidates(segments)
  ids.retain(id => fits(@all[id].shape, request))
  ids
}

// Returns the form that the request goes to. A HEAD request that no HEAD form fits goes where GET
// would.
pub fn Forms.choose(self, method: [u8], segments: [Segment]) -> read Form? {
  from self
  proved require is_request(segments)
  claim (result is not none) == any form in @all { form.can_answer(method, segments) }
  claim if result is some(form) {
    form.wins(@all, answering_method(@all, method, segments), segments)
  }

  if @best(method, segments) is some(form) { return form }
  if method == "HEAD" { @best("GET", segments) } else { none }
}

// Returns the most specific of the method's own forms that fits the path.
fn Forms.best(self, method: [u8], segments: [Segment]) -> read Form? {
  from self
  proved require is_request(segments)
  claim (result is not none) == any form in @all { form.serves(method, segments) }
  claim if result is some(form) { form.wins(@all, method, segments) }

  // Since none tie, of any two that fit, one covers the other. So their order doesn't matter.
  ids = @fitting(segments)
  prove every a in ids, b in ids {
    if a != b and @all[a].route.method == @all[b].route.method {
      includes(@all[a].shape, @all[b].shape) != includes(@all[b].shape, @all[a].shape)
    }
  } by {
    specificity.untied_shapes_nest(@all[min(a, b)].shape, @all[max(a, b)].shape, segments)
  }

  var best: Size? = none
  for at, id in ids {
    invariant if best is some(leader) {
      leader < @all.size and @all[leader].serves(method, segments)
    }

    invariant every seen in ids[..at] {
      if @all[seen].route.method == method {
        best is some(leader) and (seen == leader or includes(@all[seen].shape, @all[leader].shape))
      }
    }

    if @all[id].route.method != method { continue }
    if best is some(rival) and not covers(@all[rival].shape, @all[id].shape) { continue }

    // Whatever covered the last leader covers the new one too.
    if best is some(rival) {
      prove every seen in ids[..at] {
        if includes(@all[seen].shape, @all[rival].shape) {
          includes(@all[seen].shape, @all[id].shape)
        }
      } by {
        specificity.including_is_transitive(@all[seen].shape, @all[rival].shape, @all[id].shape)
      }
    }

    best = id
  }

  @all[try best]
}

// Returns each method that would be answered for the path, in ASCII order.
pub fn Forms.methods(self, segments: [Segment]) -> List<Str> {
  from self
  proved require is_request(segments)
  claim every method in result {
    any form in @all { form.can_answer(method, segments) }
  }

  claim every form in @all {
    if takes(form.shape, segments) { result.has(form.route.method) }
  }

  claim if result.has("GET") { result.has("HEAD") }

  claim every at in 1..result.size { result[at - 1] < result[at] }

  var methods = List<Str>()
  for id in @fitting(segments) {
    invariant methods.all_distinct(method => method)

    methods.push_unique(@all[id].route.method)
  }

  if methods.has("GET") { methods.push_unique("HEAD") }
  methods.sort()
  methods
}
