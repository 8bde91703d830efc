// A shape is a list of steps, which says what each segment of a path has to be.

import ./path { Dotless, Segment, is_harmless }
import ./slots { DotCheck, Slot }

pub type Step = fixed(Segment) | param(Text, Slot)

// What it means for a path to fit a shape. The claims about routing are all in these terms, which
// call none of the code that they judge.
pub spec fn takes(shape: [Step], segments: [Segment]) -> Bool {
  (segments.size == shape.size or segments.size > shape.size and ends_in_rest(shape))
    and every at in 0..shape.size { shape[at].admits(segments[at]) }
}

pub spec fn ends_in_rest(shape: [Step]) -> Bool {
  shape.size > 0 and shape[shape.size - 1] is :param(_, slot) and slot.kind is :rest
}

pub spec fn Step.admits(self, segment: [u8]) -> Bool {
  match self {
    :fixed(wanted) => segment == wanted
    :param(_, slot) => slot.admits(segment)
  }
}

// Whether a request could fit the shape, and each of its parameters has a name of its own.
pub spec fn is_well_formed(shape: [Step]) -> Bool {
  every at in 0..shape.size {
    is_last = at == shape.size - 1
    match shape[at] {
      :fixed(segment) => is_harmless(segment) and (segment.size > 0 or 0 < at and is_last)
      :param(name, slot) => spells_name(name)
        and (slot.kind is not :rest or is_last)
        and every before in 0..at { not shape[before].is_named(name) }
    }
  }
}

// Whether each shape begins with all of those before it, as a route's do.
pub spec fn are_nested(shapes: [List<Step>]) -> Bool {
  every later in 0..shapes.size, earlier in 0..later { shapes[earlier].is_prefix_of(shapes[later]) }
}

pub spec fn Step.is_named(self, name: [u8]) -> Bool { self is :param(own, _) and own == name }

pub spec fn spells_name(name: [u8]) -> Bool {
  name.size > 0 and every c in name { c is 'a'..='z' | 'A'..='Z' | '0'..='9' | '_' }
}

// It's inline because a request pays for it at each step of each route that's tried.
pub inline fn Step.accepts(self, segment: [u8], dots: DotCheck = :every_piece) -> Bool {
  proved require dots.suits(segment)
  claim result == @admits(segment)

  match self {
    :fixed(wanted) => wanted == segment
    :param(_, slot) => slot.accepts(segment, dots)
  }
}

pub fn has_param(shape: [Step], name: [u8]) -> Bool {
  claim result == any step in shape { step.is_named(name) }

  shape.any(step => step is :param(other, _) and other == name)
}

// Whether the last step also takes any segments after its own.
pub fn is_open(shape: [Step]) -> Bool {
  claim result == ends_in_rest(shape)

  shape.last() is some(:param(_, slot)) and slot.kind is :rest
}

pub fn fits(shape: [Step], request: Dotless) -> Bool {
  claim result == takes(shape, request.segments)

  segments = request.segments
  if segments.size < shape.size { return false }
  if segments.size > shape.size and not is_open(shape) { return false }
  for at, step in shape {
    if not step.accepts(segments[at], :end_pieces) { return false }
  }

  true
}
