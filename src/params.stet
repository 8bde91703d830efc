// Reads a route's parameters from a path's segments, and writes segments from them.

import ./path { BadPath, Segment, has_dot_piece, is_harmless, is_request }
import ./shape { Step, are_nested, has_param, is_well_formed, takes }
import ./slots { Slot, number_in, value_could_be_a_segment }

// Text is decoded, and has no zero byte in it or after it.
pub type Value =
  // For an int or a range.
  | int(Int)
  // For text or a uuid. It may hold a slash that was escaped, but no . or .. as a whole piece.
  | text(Segment)
  // For a rest. They aren't joined, since an escaped slash would then look like a real one.
  | segments(List<Segment>)

// Whether a good path could have the value as whole segments. So a handler that joins it under a
// folder would find no . or .. in that file name, and no zero byte or broken character.
pub spec fn Value.is_harmless(self) -> Bool {
  match self {
    :int(_) => true
    :text(segment) => segment.size > 0 and is_harmless(segment)
    :segments(segments) => every segment in segments { is_harmless(segment) }
  }
}

// The name is bytes, since a link's may come from a request, and C can't pass text that isn't UTF-8
// without being aborted.
pub data Param { name: List<u8>, value: Value }

// Whether `params` has each of the shape's parameters, in order, with the value that the path has
// in its place, and has nothing else.
pub spec fn are_params_of(params: [Param], shape: [Step], segments: [Segment]) -> Bool {
  params.size == count_params(shape) and every at in 0..shape.size {
    if shape[at] is :param(name, slot) {
      at < segments.size
        and params.get(count_params(shape[..at])) is some(param)
        and param.name == name
        and is_value_of(param.value, slot, segments[at..])
    }
  }
}

spec fn count_params(shape: [Step]) -> Int { shape.count(step => step is :param(_, _)) }

// `remaining` is the path from the parameter's own segment on.
spec fn is_value_of(value: Value, slot: Slot, remaining: [Segment]) -> Bool {
  remaining.size > 0 and match value {
    :int(number) =>
      slot.kind is :int(_) and remaining[0] == slot.before() + signed_decimal(number) + slot.after()
    :text(text) =>
      slot.kind is :text | :uuid and remaining[0] == slot.before() + text + slot.after()
    :segments(segments) => slot.kind is :rest and remaining == segments
  }
}

// Returns the parameters of a path that fits the shape, from left to right.
pub fn read_params(shape: [Step], segments: [Segment]) -> List<Param> {
  proved require takes(shape, segments)
  claim are_params_of(result, shape, segments)
  claim if is_request(segments) {
    every param in result { param.value.is_harmless() }
  }

  var params = List<Param>()
  for at, step in shape {
    :param(name, slot) = step else continue
    proof if is_request(segments) { value_could_be_a_segment(slot, segments[at]) }
    written = slot.value_in(segments[at])
    value: Value = match slot.kind {
      :int(_) => :int(number_in(written) else panic("the path fits the shape"))
      :uuid | :text => :text(copy written)
      :rest => :segments(copy segments[at..])
    }

    params.push(Param { name: copy name.bytes, value })
  }

  params
}

// Why a link is refused. A case about a parameter holds its name.
pub type BadLink =
  | unknown_route
  | unknown_param(List<u8>)
  | repeated_param(List<u8>)
  | missing_param(Text)
  // It has the wrong type, is out of range or is empty. Or it has . or .. as a whole piece, and
  // fixed text beside it.
  | bad_value(Text)
  // A request for the link would be refused, as it would if a value were "..".
  | bad_path(BadPath)
  // Another route would get the request. This holds its pattern.
  | shadowed(Text)
  // The path wouldn't give the values back. A rest of one empty segment at the root is just /.
  | values_lost

spec fn names_all(shape: [Step], params: [Param]) -> Bool {
  every param in params {
    any step in shape { step.is_named(param.name) }
  }
}

// Whether it's the first of the shapes that has a place for each of the parameters.
spec fn is_shortest(chosen: Int, shapes: [List<Step>], params: [Param]) -> Bool {
  0 <= chosen < shapes.size
    and names_all(shapes[chosen], params)
    and every before in 0..chosen { not names_all(shapes[before], params) }
}

// Whether the path fits the shape, and has a given value in the place of each parameter.
spec fn fills(segments: [Segment], shape: [Step], params: [Param]) -> Bool {
  takes(shape, segments) and every at in 0..shape.size {
    if shape[at] is :param(name, slot) {
      any param in params {
        param.name == name and is_value_of(param.value, slot, segments[at..])
      }
    }
  }
}

// Whether it's the path that has just these parameters, and only the endings that they need.
pub spec fn is_shortest_path(segments: [Segment], shapes: [List<Step>], params: [Param]) -> Bool {
  (every later in 0..params.size, earlier in 0..later {
    params[earlier].name != params[later].name
  })
    and any chosen in 0..shapes.size {
      is_shortest(chosen, shapes, params) and fills(segments, shapes[chosen], params)
    }
}

// Whether the problem is a true reason why no path has these parameters.
pub spec fn is_fault_of(problem: BadLink, shapes: [List<Step>], params: [Param]) -> Bool {
  match problem {
    :unknown_param(name) => (any param in params { param.name == name })
      and every shape in shapes, step in shape { not step.is_named(name) }
    :repeated_param(name) => any later in 0..params.size, earlier in 0..later {
      params[earlier].name == name and params[later].name == name
    }
    :missing_param(name) => (every param in params { param.name != name })
      and any chosen in 0..shapes.size, step in shapes[chosen] {
        is_shortest(chosen, shapes, params) and step.is_named(name)
      }
    :bad_value(name) => any param in params, shape in shapes, step in shape {
      param.name == name
        and step is :param(own, slot)
        and own == name
        and not suits(param.value, slot)
    }
    :unknown_route | :bad_path(_) | :shadowed(_) | :values_lost => false
  }
}

spec fn suits(value: Value, slot: Slot) -> Bool {
  kind = slot.kind
  match value {
    :int(number) => kind is :int(range) and range.low <= number <= range.high
    :text(text) =>
      kind is :text | :uuid and kind.admits(text) and (slot.is_bare() or not has_dot_piece(text))
    :segments(segments) => kind is :rest and segments.size > 0
  }
}

// Returns the segments for the first of a route's shapes that has all of these parameters.
pub fn write_params(shapes: [List<Step>], params: [Param]) -> List<Segment> fails BadLink {
  proved require not shapes.is_empty(), are_nested(shapes)
  proved require every shape in shapes { is_well_formed(shape) }
  claim if succeeds { is_shortest_path(result, shapes, params) }
  claim if fails problem { is_fault_of(problem, shapes, params) }
  claim every segments: [Segment] {
    if is_shortest_path(segments, shapes, params) { succeeds and result == segments }
  }

  var chosen = 0
  for at, param in params {
    invariant is_shortest(chosen, shapes, params[..at])

    chosen = max(
      chosen,
      shapes.find_where(shape => has_param(shape, param.name))
        else fail BadLink.unknown_param(param.name),
    )
    if params[..at].any(other => other.name == param.name) {
      fail BadLink.repeated_param(param.name)
    }
  }

  var segments = List<Segment>()
  for at, step in shapes[chosen] {
    invariant fills(segments, shapes[chosen][..at], params)

    match step {
      :fixed(segment) => segments.push(segment)
      :param(name, slot) => {
        param =
          params.first_where(param => param.name == name) else fail BadLink.missing_param(name)
        segments.append(write_value(slot, param.value) else fail BadLink.bad_value(name))
      }
    }
  }

  segments
}

fn write_value(slot: Slot, value: Value) -> List<Segment>? {
  // A value is written exactly if a match could have returned it.
  claim if result is some(segments) {
    is_value_of(value, slot, segments) and slot.admits(segments[0])
  }

  claim every segments: [Segment] {
    if is_value_of(value, slot, segments) and slot.admits(segments[0]) { result is not none }
  }

  claim (result is not none) == suits(value, slot)

  written: List<Segment> = match (slot.kind, value) {
    (:int(_), :int(number)) => [slot.segment_for("{number}".into_bytes())]
    (:text | :uuid, :text(text)) => [slot.segment_for(text)]
    (:rest, :segments(segments)) => segments
    else => return none
  }

  if slot.accepts(try written.first()) { written } else { none }
}

// Whether the two have the same names and values, in any order.
pub fn are_same(a: [Param], b: [Param]) -> Bool {
  a.size == b.size and a.all(param => b.has(param)) and b.all(param => a.has(param))
}
