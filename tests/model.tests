// Compares the router with a model that knows a pattern only as the set of paths that fit it. Each
// world is small enough to list every path, and the model calls none of the router's code.

import ../routes { Router }
import ../src/forms { Route }
import ../src/params { Param, Value }
import ../src/refusal { Refusal }

const uuid = "00000000-0000-0000-0000-000000000000"

// Segments as a link writes them. There's one for each way to fit some elements and not others.
// The examples that a tie shows have to be among them too.
const wide_words: List<Text> = ["a", "b%2Fc", "x", "-1", "1", "2", "3", "4", "9", uuid, "v1", "vx"]
const deep_words: List<Text> = ["a", "x", "1", "2"]

// The wide world has every element. The deep one has fewer, and so can have longer patterns.
// `depth` is the most elements before a pattern's tail.
table World | depth: Int {
  wide      | 2
  deep      | 4
}

// What a pattern is made of.
table Element | before: Str | written: Str | takes: Str {
  a           | ""          | "a"          | "a"
  slashed     | ""          | "b%2fc"      | "b%2Fc"
  two         | ""          | "2"          | "2"
  low         | ""          | "1..3"       | "1 2 3"
  high        | ""          | "3..4"       | "3 4"
  int         | ""          | "int"        | "-1 1 2 3 4 9"
  id          | ""          | "uuid"       | uuid
  text        | ""          | "text"       | "a b%2Fc x -1 1 2 3 4 9 00000000-0000-0000-0000-000000000000 v1 vx"
  v_int       | "v"         | "int"        | "v1"
  v_text      | "v"         | "text"       | "v1 vx"
}

fn Element.is_fixed(self) -> Bool { self is :a | :slashed | :two }

// The deep world has a stand-in for each element that its words can't tell apart from the others.
table World.element_for(self, element: Element) -> Element {
  :deep | :slashed => :a
  :deep | :high    => :two
  :deep | :low     => :int
  :deep | :id      => :text
  :deep | :v_int   => :int
  :deep | :v_text  => :text
  _     | _        => element
}

// They're in ASCII order, as the methods that would have worked are.
table Method | written: Str {
  get        | "GET"
  head       | "HEAD"
  put        | "PUT"
}

type Tail = nothing | slash | rest
type Elements = List<Element> where it.size <= 2

// Only the deep world has room for `more`. `optional` is how many of the last segments are each an
// optional ending.
type Sketch { method: Method, elements: Elements, more: Elements, tail: Tail, optional: Optional }
type Optional = Int where 0 <= it <= 2
type Sketches = List<Sketch> where it.size <= 8

// An element in its place. A fixed one has no use for its name.
type Place { element: Element, name: Text }

// A route as the model holds it. The first `required` segments aren't optional.
type Plan {
  method: Method,
  handler: Int,
  name: Text,
  places: List<Place>,
  tail: Tail,
  required: Int,
}

fn World.places_for(self, elements: [Element], label: Str) -> List<Place> {
  List.filled_by(elements.size, at => Place {
    element: @element_for(elements[at]),
    name: "{label}_{at}",
  })
}

fn Place.written(self) -> Text {
  if @element.is_fixed() {
    @element.written
  } else {
    "{@element.before}\{{@name}:{@element.written}}"
  }
}

fn Sketch.plan(self, world: World, handler: Int, name: Str) -> Plan {
  places = world.places_for((@elements + @more).first_items(world.depth), "p")
  tail: Tail = if @tail == :slash and places.is_empty() { :nothing } else { @tail }
  plan = Plan { method: @method, handler, name, places, tail, required: 0 }
  Plan { ..plan, required: max(plan.size() - @optional, 0) }
}

fn Plan.size(self) -> Int {
  @places.size + if @tail == :nothing { 0 } else { 1 }
}

fn Plan.mounted(self, prefix: [Place], name_prefix: Str) -> Plan {
  Plan {
    ..self,
    name: if @name.is_empty() { "" } else { name_prefix + @name },
    places: prefix + @places,
    required: prefix.size + @required,
  }
}

fn Plan.route(self) -> Route {
  var segments = @places.map(place => place.written()), pattern = ""
  if @tail == :slash { segments.push("") }
  if @tail == :rest { segments.push(`{more:rest}`) }
  for at, segment in segments {
    pattern.add(if at < @required { "/{segment}" } else { "[/{segment}" })
  }

  pattern.add("]".repeat(segments.size - @required))
  if pattern.is_empty() { pattern = "/" }
  Route { method: @method.written, pattern, handler: @handler, name: @name }
}

fn decoded(word: Str) -> List<u8> { word.replace("%2F", "/").into_bytes() }

// The parameters that the pattern's first `size` segments would give, if the path fits them.
fn Plan.read(self, size: Int, path: Str) -> List<Param>? {
  segments: List<Str> = if path == "/" { [] } else { path[1..].split('/').list() }
  has_rest = size > @places.size and @tail == :rest
  if segments.size < size or segments.size > size and not has_rest { return none }
  if size > @places.size and @tail == :slash and segments[size - 1] != "" { return none }

  var params = List<Param>()
  for at, place in @places.first_items(size) {
    element = place.element
    if not element.takes.words().has(segments[at]) { return none }
    if element.is_fixed() { continue }
    word = segments[at][element.before.size..]
    value: Value = if element is :id | :text | :v_text {
      :text(decoded(word))
    } else {
      :int(try word.to_int())
    }

    params.push(Param { name: place.name.bytes, value })
  }

  if has_rest {
    params.push(Param { name: "more", value: :segments(segments[size - 1..].map(decoded)) })
  }

  params
}

// Only a rest or a trailing slash looks past the last element, so a few endings are enough there.
fn list_paths(words: [Text], depth: Int) -> List<Text> {
  var paths: List<Text> = ["/"], stems: List<Text> = [""]
  for _ in 0..depth {
    stems = stems.flat_map(stem => words.map(word => "{stem}/{word}"))
    for stem in stems { paths.append([stem, "{stem}/"]) }
  }

  for stem in stems { paths.append(["{stem}/x", "{stem}/x/b%2Fc"]) }
  paths
}

const wide_paths = list_paths(wide_words, World.wide.depth)
const deep_paths = list_paths(deep_words, World.deep.depth)

fn World.paths(self) -> [Text] {
  if self == :wide { wide_paths } else { deep_paths }
}

// One choice of a route's endings, with the parameters for each path that fits it.
type Choice { route: Route, method: Method, paths: Map<Text, List<Param>> }

fn Plan.choices(self, world: World) -> List<Choice> {
  var choices = List<Choice>()
  for size in @required..=@size() {
    var paths = Map<Text, List<Param>>()
    for path in world.paths() {
      if @read(size, path) is some(params) { paths[path] = params }
    }

    choices.push(Choice { route: @route(), method: @method, paths })
  }

  choices
}

fn Choice.is_narrower(self, other: Choice) -> Bool {
  @paths.size < other.paths.size and @paths.all((path, _) => other.paths.has(path))
}

fn Choice.ties(self, other: Choice) -> Bool {
  @method == other.method
    and @paths.any((path, _) => other.paths.has(path))
    and not (@is_narrower(other) or other.is_narrower(self))
}

// Of sets that are nested, the smallest is the most specific.
fn winner(model: [Choice], method: Method, path: Str) -> read Choice? {
  from model

  var best: read Choice? = none
  for choice in model {
    if choice.method != method or not choice.paths.has(path) { continue }
    if choice.paths.size < (best?.paths.size else Int.max_value()) { best = choice }
  }

  best
}

// If no HEAD route fits a HEAD request, it goes where GET would.
fn destination(model: [Choice], method: Method, path: Str) -> read Choice? {
  from model

  has_head_route = model.any(choice => choice.method == :head and choice.paths.has(path))
  winner(model, if method == :head and not has_head_route { :get } else { method }, path)
}

// A router, and what the model says that it holds.
type Site {
  world: World,
  router: Router = Router.new(),
  plans: List<Plan> = [],
  model: List<Choice> = [],
}

// Checks what the router said to these routes, and gives the model the ones that were accepted.
fn Site.settle(edit self, plans: [Plan], refusal: Refusal?) {
  names = (@plans + plans).map(plan => plan.name).filter(name => not name.is_empty())
  is_taken = Set.of(names).size < names.size
  model = @model + plans.flat_map(plan => plan.choices(@world))
  var ties = List<(Int, Int)>()
  for earlier in 0..model.size {
    for later in max(earlier + 1, @model.size)..model.size {
      if model[earlier].ties(model[later]) { ties.push((earlier, later)) }
    }
  }

  match refusal {
    none => {
      expect not is_taken and ties.is_empty()
      @plans.extend(plans)
      @model = model
    }
    some(:name_taken(name)) => expect names.count(other => other == name) > 1
    some(:tie(tie)) => {
      expect ties.first() is some((first, _)) and model[first].route == tie.earlier
      expect ties.any(
        ((earlier, later)) => model[earlier].route == tie.earlier
          and model[later].route == tie.later
          and model[earlier].paths.has(tie.path)
          and model[later].paths.has(tie.path)
      )
    }
    some(:bad_method(_) | :bad_pattern(_)) => panic("every plan is a valid route")
  }
}

fn Site.add(edit self, plans: [Plan]) {
  @router.add(plans.map(plan => plan.route())) catch refusal { return @settle(plans, refusal) }
  @settle(plans, none)
}

fn Site.mount(edit self, prefix: [Place], name_prefix: Str, group: Site) {
  plans = group.plans.map(plan => plan.mounted(prefix, name_prefix))
  written = "/" + prefix.map(place => place.written()).join("/")
  @router.mount(written, name_prefix, group.router) catch refusal { return @settle(plans, refusal) }
  @settle(plans, none)
}

fn Site.check_requests(self) {
  for path in @world.paths() {
    allowed = Method.all.filter(method => destination(@model, method, path) is not none)
    for method in Method.all {
      match @router.find(method.written, path) {
        :found(found) => {
          expect destination(@model, method, path) is some(best)
            and found.handler == best.route.handler
            and found.name == best.route.name
            and found.pattern == best.route.pattern
            and best.paths.get(path) == found.params
        }
        :wrong_method(methods) => {
          expect not allowed.has(method) and methods == allowed.map(other => other.written)
        }
        other => expect allowed.is_empty() and other == :not_found
      }
    }
  }
}

fn Site.check_links(self) {
  for at, choice in @model {
    if choice.route.name.is_empty() { continue }
    for path, params in choice.paths {
      // An ending that has no parameters is never written.
      if @model[..at].any(
        shorter => shorter.route == choice.route
          and shorter.paths.any((_, others) => others == params)
      ) {
        continue
      }

      best = destination(@model, choice.method, path) else panic("the choice itself fits")
      if best.route == choice.route {
        expect @router.link(choice.route.name, params) == path
      } else {
        expect @router.link(choice.route.name, params) fails :shadowed(pattern)
          and pattern == best.route.pattern
      }
    }
  }
}

fn Site.check_opposite_order(self) {
  var backward = Router.new()
  for plan in reverse @plans { backward.add([plan.route()]) }
  for path in @world.paths() {
    for method in ["GET", "HEAD"] {
      expect @router.find(method, path) == backward.find(method, path)
    }
  }
}

// Offers the routes one at a time.
fn site_of(sketches: [Sketch]) -> Site {
  var site = Site { world: :wide }
  for handler, sketch in sketches { site.add([sketch.plan(:wide, handler, "r{handler}")]) }
  site
}

test "every request gets the model's answer" (sketches: Sketches) {
  site_of(sketches).check_requests()
}

test "a link is built exactly when its path goes back to its route" (sketches: Sketches) {
  site_of(sketches).check_links()
}

test "routes that are added in the opposite order give the same answers" (sketches: Sketches) {
  site_of(sketches).check_opposite_order()
}

// Each action changes one of two routers. A mount copies the other one into it, so groups nest.
type Action { side: Side, change: Change }
type Side = left | right
type Change = add(Batch) | mount(Elements, Naming)
type Batch = List<(Sketch, Naming)> where it.size <= 3
type Actions = List<Action> where it.size <= 8

// How a route or a group is named.
type Naming = unique | shared | blank

fn Naming.pick(self, unique: Str) -> Text {
  match self {
    :unique => unique
    :shared => "same"
    :blank => ""
  }
}

fn sites_after(world: World, actions: [Action]) -> List<Site> {
  var sites: List<Site> = [Site { world }, Site { world }], handler = 0
  for at, action in actions {
    side = Int(action.side)
    match action.change {
      :add(batch) => {
        var plans = List<Plan>()
        for (sketch, naming) in batch {
          handler += 1
          plans.push(sketch.plan(world, handler, naming.pick("r{handler}")))
        }

        sites[side].add(plans)
      }
      :mount(elements, naming) => {
        // The prefix is cut short if a route would no longer be inside the world.
        group = sites[1 - side]
        room = world.depth - (group.plans.map(plan => plan.places.size).max() else 0)
        prefix = world.places_for(elements.first_items(room), "m{at}")
        sites[side].mount(prefix, naming.pick("m{at}."), group)
      }
    }
  }

  sites
}

fn check_actions(world: World, actions: [Action]) {
  for site in sites_after(world, actions) {
    site.check_requests()
    site.check_links()
    site.check_opposite_order()
  }
}

test "routes that are added in batches and mounted get the model's answers" (actions: Actions) {
  check_actions(:wide, actions)
}

test "longer routes and prefixes get the model's answers" (actions: Actions) {
  check_actions(:deep, actions)
}
