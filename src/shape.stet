// A shape is a list of steps, which says what each segment of a path has to be.

import ./path { Segment, is_harmless }

// Both ends are included. There are at least two numbers, since one would be a fixed segment.
pub data Range { low: Int, high: Int } where low < high

pub type Kind = int(Range) | uuid | text | rest
pub type Step = fixed(Segment) | param(Text, Kind)

// What it means for a path to fit a shape. The claims about routing are all in these terms, which
// call none of the code that they judge.
pub spec fn takes(shape: [Step], segments: [Segment]) -> Bool {
  (segments.size == shape.size or segments.size > shape.size and ends_in_rest(shape))
    and every at in 0..shape.size { shape[at].admits(segments[at]) }
}

pub spec fn ends_in_rest(shape: [Step]) -> Bool {
  shape.size > 0 and shape[shape.size - 1] is :param(_, :rest)
}

pub spec fn Step.admits(self, segment: [u8]) -> Bool {
  match self {
    :fixed(wanted) => segment == wanted
    :param(_, kind) => kind.admits(segment)
  }
}

pub spec fn Kind.admits(self, segment: [u8]) -> Bool {
  match self {
    :int(range) => spelled_number(segment) is some(number) and range.low <= number <= range.high
    :uuid => spells_uuid(segment)
    :text => segment.size > 0
    :rest => true
  }
}

// The 64-bit number that prints as exactly these bytes.
pub spec fn spelled_number(segment: [u8]) -> Int? {
  number = try parsed_int(segment)
  is_plain = segment == signed_decimal(number)
  if is_plain and Int.min_value() <= number <= Int.max_value() { number } else { none }
}

const uuid_layout: [u8] = "hhhhhhhh-hhhh-hhhh-hhhh-hhhhhhhhhhhh"

spec fn spells_uuid(segment: [u8]) -> Bool {
  segment.size == uuid_layout.size and every at in 0..segment.size {
    if uuid_layout[at] == 'h' {
      segment[at] is '0'..='9' | 'a'..='f' | 'A'..='F'
    } else {
      segment[at] == uuid_layout[at]
    }
  }
}

// Whether a request could fit the shape, and each of its parameters has a name of its own.
pub spec fn is_well_formed(shape: [Step]) -> Bool {
  every at in 0..shape.size {
    is_last = at == shape.size - 1
    match shape[at] {
      :fixed(segment) => is_harmless(segment) and (segment.size > 0 or 0 < at and is_last)
      :param(name, kind) => spells_name(name)
        and (kind is not :rest or is_last)
        and every before in 0..at { not shape[before].is_named(name) }
    }
  }
}

// Whether each shape begins with all of those before it, as a route's do.
pub spec fn are_nested(shapes: [List<Step>]) -> Bool {
  every later in 0..shapes.size, earlier in 0..later { shapes[earlier].is_prefix_of(shapes[later]) }
}

pub spec fn Step.is_named(self, name: [u8]) -> Bool { self is :param(own, _) and own == name }

pub spec fn spells_name(name: [u8]) -> Bool {
  name.size > 0 and every c in name { c is 'a'..='z' | 'A'..='Z' | '0'..='9' | '_' }
}

// Reads a number only as a link would write it. If 07 or +7 were 7 too, they would get past a
// fixed /7 and reach the route for other numbers.
pub fn number_in(segment: [u8]) -> Int? {
  claim result == spelled_number(segment)

  proof one_decimal(segment)
  proof if segment.size > 0 { one_decimal(segment[1..]) }
  match segment {
    ['0'] | ['1'..='9', ..] | ['-', '1'..='9', ..] => segment.to_int()
    else => none
  }
}

fn is_uuid(segment: [u8]) -> Bool {
  claim result == spells_uuid(segment)

  if segment.size != 36 { return false }
  for at, byte in segment {
    is_right = if at is 8 | 13 | 18 | 23 { byte == '-' } else { byte.to_digit(16) is not none }
    if not is_right { return false }
  }

  true
}

pub fn Kind.accepts(self, segment: [u8]) -> Bool {
  claim result == @admits(segment)

  match self {
    :int(range) => number_in(segment) is some(number) and range.low <= number <= range.high
    :uuid => is_uuid(segment)
    :text => not segment.is_empty()
    :rest => true
  }
}

pub fn Step.accepts(self, segment: [u8]) -> Bool {
  claim result == @admits(segment)

  match self {
    :fixed(wanted) => segment == wanted
    :param(_, kind) => kind.accepts(segment)
  }
}

pub fn has_param(shape: [Step], name: [u8]) -> Bool {
  claim result == any step in shape { step.is_named(name) }

  shape.any(step => step is :param(other, _) and other == name)
}

// Whether the last step also takes any segments after its own.
pub fn is_open(shape: [Step]) -> Bool {
  claim result == ends_in_rest(shape)

  shape.last() is some(:param(_, :rest))
}

pub fn fits(shape: [Step], segments: [Segment]) -> Bool {
  claim result == takes(shape, segments)

  if segments.size < shape.size { return false }
  if segments.size > shape.size and not is_open(shape) { return false }
  for at, step in shape {
    if not step.accepts(segments[at]) { return false }
  }

  true
}
