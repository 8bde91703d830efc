// Compares the router with a model that knows a pattern only as the set of paths that fit it. The
// world is small enough to list every path, and the model calls none of the router's code.

import ../routes { Router }
import ../src/forms { Route }
import ../src/params { Param, Value }

const uuid = "00000000-0000-0000-0000-000000000000"

// Segments as a link writes them. There's one for each way to fit some pieces and not others.
// The examples that a tie shows have to be among them too.
const words: List<Text> = ["a", "b%2Fc", "x", "-1", "1", "2", "3", "4", "9", uuid]

// What a pattern is made of.
table Piece | written: Str | takes: Str {
  a         | "a"          | "a"
  slashed   | "b%2fc"      | "b%2Fc"
  two       | "2"          | "2"
  low       | "1..3"       | "1 2 3"
  high      | "3..4"       | "3 4"
  int       | "int"        | "-1 1 2 3 4 9"
  id        | "uuid"       | uuid
  text      | "text"       | "a b%2Fc x -1 1 2 3 4 9 00000000-0000-0000-0000-000000000000"
}

fn Piece.is_fixed(self) -> Bool { self is :a | :slashed | :two }

type Method = get | put
type Tail = nothing | slash | rest
type Pieces = List<Piece> where it.size <= 2

// `optional` is how many of the last segments are each an optional ending.
type Sketch { method: Method, pieces: Pieces, tail: Tail, optional: Optional }
type Optional = Int where 0 <= it <= 2
type Sketches = List<Sketch> where it.size <= 8

fn Sketch.parts(self) -> List<Text> {
  var parts = List<Text>()
  for at, piece in @pieces {
    parts.push(if piece.is_fixed() { piece.written } else { "\{p{at}:{piece.written}}" })
  }

  if @tail == :slash and not parts.is_empty() { parts.push("") }
  if @tail == :rest { parts.push(`{more:rest}`) }
  parts
}

fn Sketch.required(self) -> Int { max(@parts().size - @optional, 0) }

fn Sketch.route(self, handler: Int) -> Route {
  var pattern = ""
  for at, part in @parts() {
    pattern.add(if at < @required() { "/{part}" } else { "[/{part}" })
  }

  pattern.add("]".repeat(@parts().size - @required()))
  if pattern.is_empty() { pattern = "/" }
  Route { method: @method.name, pattern, handler, name: "r{handler}" }
}

fn decoded(word: Str) -> List<u8> { word.replace("%2F", "/").into_bytes() }

// The parameters that the pattern's first `size` segments would give, if the path fits them.
fn Sketch.read(self, size: Int, path: Str) -> List<Param>? {
  segments: List<Str> = if path == "/" { [] } else { path[1..].split('/').list() }
  has_rest = size > @pieces.size and @tail == :rest
  if segments.size < size or segments.size > size and not has_rest { return none }
  if size > @pieces.size and @tail == :slash and segments[size - 1] != "" { return none }

  var params = List<Param>()
  for at, piece in @pieces.first_items(size) {
    if not piece.takes.words().has(segments[at]) { return none }
    if piece.is_fixed() { continue }
    value: Value = if piece is :id | :text {
      :text(decoded(segments[at]))
    } else {
      :int(try segments[at].to_int())
    }

    params.push(Param { name: "p{at}", value })
  }

  if has_rest {
    params.push(Param { name: "more", value: :segments(segments[size - 1..].map(decoded)) })
  }

  params
}

// Only a rest or a trailing slash looks past the second segment, so a few endings are enough there.
fn list_paths() -> List<Text> {
  var paths: List<Text> = ["/"]
  for first in words {
    paths.append(["/{first}", "/{first}/"])
    for second in words {
      for ending in ["", "/", "/x", "/x/b%2Fc"] { paths.push("/{first}/{second}{ending}") }
    }
  }

  paths
}

const all_paths = list_paths()

// One choice of a route's endings, with the parameters for each path that fits it.
type Choice { handler: Int, method: Method, paths: Map<Text, List<Param>> }

fn Sketch.choices(self, handler: Int) -> List<Choice> {
  var choices = List<Choice>()
  for size in @required()..=@parts().size {
    var paths = Map<Text, List<Param>>()
    for path in all_paths {
      if @read(size, path) is some(params) { paths[path] = params }
    }

    choices.push(Choice { handler, method: @method, paths })
  }

  choices
}

fn Choice.is_narrower(self, other: Choice) -> Bool {
  @paths.size < other.paths.size and @paths.all((path, _) => other.paths.has(path))
}

fn Choice.ties(self, other: Choice) -> Bool {
  @method == other.method
    and @paths.any((path, _) => other.paths.has(path))
    and not (@is_narrower(other) or other.is_narrower(self))
}

// Of sets that are nested, the smallest is the most specific.
fn winner(model: [Choice], method: Method, path: Str) -> read Choice? {
  from model

  var best: read Choice? = none
  for choice in model {
    if choice.method != method or not choice.paths.has(path) { continue }
    if choice.paths.size < (best?.paths.size else all_paths.size + 1) { best = choice }
  }

  best
}

// Offers each route to both, and expects the same ones to be refused.
fn build(sketches: [Sketch]) -> (Router, List<Choice>) {
  var router = Router.new(), model = List<Choice>()
  for handler, sketch in sketches {
    choices = sketch.choices(handler)
    router.add([sketch.route(handler)]) catch refusal {
      :tie(tie) = refusal else panic("every sketch is a valid route")
      expect tie.later == sketch.route(handler)
      expect model.any(
        old_one => old_one.handler == tie.earlier.handler
          and old_one.paths.has(tie.path)
          and choices.any(choice => choice.ties(old_one) and choice.paths.has(tie.path))
      )
      continue
    }

    expect not choices.any(choice => model.any(other => choice.ties(other)))
    model.append(choices)
  }

  (router, model)
}

test "every request gets the model's answer" (sketches: Sketches) {
  (router, model) = build(sketches)
  for path in all_paths {
    allowed = Method.all.filter(method => winner(model, method, path) is not none)
    for method in Method.all {
      match router.find(method.name, path) {
        :found(found) => {
          expect winner(model, method, path) is some(best)
            and found.handler == best.handler
            and best.paths.get(path) == found.params
        }
        :wrong_method(methods) => {
          expect not allowed.has(method) and methods == allowed.map(other => other.name)
        }
        other => expect allowed.is_empty() and other == :not_found
      }
    }
  }
}

test "a link is built exactly when its path goes back to its route" (sketches: Sketches) {
  (router, model) = build(sketches)
  for at, choice in model {
    for path, params in choice.paths {
      // An ending that has no parameters is never written.
      if model[..at].any(
        shorter => shorter.handler == choice.handler
          and shorter.paths.any((_, others) => others == params)
      ) {
        continue
      }

      if winner(model, choice.method, path)?.handler == choice.handler {
        expect router.link("r{choice.handler}", params) == path
      } else {
        expect router.link("r{choice.handler}", params) fails :shadowed(_)
      }
    }
  }
}

test "routes that are added in the opposite order give the same answers" (sketches: Sketches) {
  (forward, model) = build(sketches)
  var backward = Router.new()
  for handler, sketch in reverse sketches {
    if model.any(choice => choice.handler == handler) { backward.add([sketch.route(handler)]) }
  }

  for path in all_paths {
    expect forward.find("get", path) == backward.find("get", path)
  }
}
