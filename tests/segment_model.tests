// Compares routes of one segment with a model that knows each only as the set of segments that it
// takes. The fixed texts are ones that can pass for part of another route's value. The model calls
// none of the router's code.

import ../routes { Router }
import ../src/forms { Route }
import ../src/params { Param, Value }
import ./helpers { contains_dots }

const uuid = "aaaaaaaa-aaaa-aaaa-aaaa-aaaaaaaaaaaa"
const befores: List<Text> = ["", "a", "a-", "-", ".", "..", "a.", "1.", "-2.", uuid[..34]]
const afters: List<Text> = ["", "a", ".", "..", ".a", "..a", ".1", "-2", uuid[8..]]

// Between those texts, these give a segment for each way to fit one route and not another.
const middles = """
  x y /x x/ x/. . .. ... 01 -0 -12 -3 -2 -1 0 1 2 3 12 99 100 1111111 11111111
  {uuid} 00000000-0000-0000-0000-000000000000
  """

table Middle  | written: Str | low: Int        | high: Int {
  text        | `{p}`        | 0               | 0
  id          | `{p:uuid}`   | 0               | 0
  int         | `{p:int}`    | Int.min_value() | Int.max_value()
  positive    | `{p:1..3}`   | 1               | 3
  from_zero   | `{p:0..2}`   | 0               | 2
  negative    | `{p:-3..-1}` | -3              | -1
  around_zero | `{p:-2..2}`  | -2              | 2
  two_digits  | `{p:12..99}` | 12              | 99
  fixed       | "1"          | 0               | 0
}

type Before = Int where 0 <= it < befores.size
type After = Int where 0 <= it < afters.size
type Sketch { before: Before, middle: Middle, after: After }
type Sketches = List<Sketch> where it.size <= 8

fn list_segments() -> List<Text> {
  var all = Set<Text>()
  for before in befores {
    for after in afters {
      for middle in middles.words() { all.add("{before}{middle}{after}") }
    }
  }

  all.keys().filter(segment => not contains_dots(segment))
}

const segments = list_segments()

fn path_of(segment: Str) -> Text { "/" + segment.replace("/", "%2F") }

fn is_uuid(text: Str) -> Bool {
  text.split('-').map(group => group.size) == [8, 4, 4, 4, 12]
    and text.bytes.all(c => "-0123456789abcdefABCDEF".has(c))
}

// The parameters that the segment would give, if it fits.
fn Sketch.read(self, segment: Str) -> List<Param>? {
  text = try segment.strip_prefix(befores[@before])?.strip_suffix(afters[@after])
  value: Value = match @middle {
    :fixed => return if text == @middle.written { [] } else { none }
    :text if not text.is_empty() and not contains_dots(text) => :text(copy text.bytes)
    :id if is_uuid(text) => :text(copy text.bytes)
    :text | :id => return none
    else => {
      number = try text.to_int()
      if "{number}" != text or number < @middle.low or number > @middle.high { return none }
      :int(number)
    }
  }

  [Param { name: "p", value }]
}

type Entry { sketch: Sketch, route: Route, taken: Set<Text> }

fn Sketch.entry(self, handler: Int) -> Entry {
  pattern = "/{befores[@before]}{@middle.written}{afters[@after]}"
  Entry {
    sketch: self,
    route: Route { method: "GET", pattern, handler, name: "r{handler}" },
    taken: Set.of(segments.filter(segment => @read(segment) is not none)),
  }
}

fn Entry.ties(self, other: Entry) -> Bool {
  @taken.has_any(other.taken) and @taken.has_all(other.taken) == other.taken.has_all(@taken)
}

// Offers the route to the router, and returns whether it was accepted.
fn offer(edit router: Router, held: [Entry], entry: Entry) -> Bool {
  rival = held.first_where(other => other.ties(entry))
  router.add([entry.route]) catch refusal {
    :tie(tie) = refusal else panic("every sketch is a valid route")
    earlier = rival else panic("{tie.later.pattern} doesn't tie with {tie.earlier.pattern}")
    expect tie.earlier == earlier.route
    shown = tie.path[1..].replace("%2F", "/")
    expect earlier.sketch.read(shown) is not none and entry.sketch.read(shown) is not none
    expect not contains_dots(shown)
    return false
  }

  expect rival is none
  true
}

fn check_segment(router: Router, held: [Entry], segment: Str) {
  // Of sets that are nested, the smallest is the most specific.
  fitting =
    held.filter_map(entry => if entry.taken.has(segment) { entry.route.handler } else { none })
  outcome = router.find("GET", path_of(segment))
  best = fitting.min_by(at => held[at].taken.size) else {
    expect outcome == :not_found
    return
  }

  expect outcome is :found(found)
    and found.handler == best
    and held[best].sketch.read(segment) == found.params
  for at in fitting {
    params = held[at].sketch.read(segment) else panic("it fits")
    if at == best {
      expect router.link(held[at].route.name, params) == path_of(segment)
    } else {
      expect router.link(held[at].route.name, params) fails :shadowed(pattern)
        and pattern == held[best].route.pattern
    }
  }
}

test "fixed text beside a parameter gets the model's ties, matches and links" (sketches: Sketches) {
  var router = Router.new(), held = List<Entry>()
  for sketch in sketches {
    entry = sketch.entry(held.size)
    if offer(edit router, held, entry) { held.push(entry) }
  }

  for segment in segments { check_segment(router, held, segment) }
}

fn every_entry() -> List<Entry> {
  var entries = List<Entry>()
  for before in 0..befores.size {
    for after in 0..afters.size {
      for middle in Middle.all {
        entries.push(Sketch { before, middle, after }.entry(entries.size))
      }
    }
  }

  entries
}

test "every two of these routes tie just if the model's do, and otherwise the narrower wins" {
  set_time_limit(120s)
  entries = every_entry()
  for at, first in entries {
    for second in entries[at + 1..] {
      var router = Router.new()
      router.add([first.route])
      if not offer(edit router, entries[at..at + 1], second) { continue }
      if not first.taken.has_any(second.taken) { continue }

      narrower = if first.taken.size < second.taken.size { first } else { second }
      expect router.find("GET", path_of(narrower.taken.keys()[0])) is :found(found)
        and found.handler == narrower.route.handler
    }
  }
}
