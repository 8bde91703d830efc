// A slot is a parameter's type and any fixed text beside it, and says which segments it takes.

import ./path { Segment, has_dot_piece, has_dots, has_dots_at_an_end, is_harmless }

// Both ends are included. There are at least two numbers, since one would be a fixed segment.
pub data Range { low: Int, high: Int } where low < high

pub type Kind = int(Range) | uuid | text | rest

// A parameter's type, and any fixed text beside it in its segment. That's boxed, since most have
// none, and larger steps would make every route slower to add.
pub type Slot { pub readonly kind: Kind, frame: Box<Frame>? }
  claim can_surround(@before(), @kind, @after())
  claim (@frame is none) == (@before().size == 0 and @after().size == 0)

// Both sides are decoded.
type Frame { before: List<u8>, after: List<u8> }

pub fn Slot.new(take before: List<u8>, kind: Kind, take after: List<u8>) -> Slot {
  proved require can_surround(before, kind, after)
  claim result.before() == before and result.kind == kind and result.after() == after

  if before.is_empty() and after.is_empty() { return Slot { kind, frame: none } }
  Slot { kind, frame: Box.of(Frame { before, after }) }
}

pub fn Slot.before(self) -> [u8] {
  if @frame is some(frame) { frame.before } else { [] }
}

pub fn Slot.after(self) -> [u8] {
  if @frame is some(frame) { frame.after } else { [] }
}

pub spec fn can_surround(before: [u8], kind: Kind, after: [u8]) -> Bool {
  can_share_a_segment(before)
    and can_share_a_segment(after)
    and before.last() is not some('0'..='9')
    and after.first() is not some('0'..='9')
    and (kind is not :rest or before.size == 0 and after.size == 0)
}

pub spec fn can_share_a_segment(fixed: [u8]) -> Bool {
  not fixed.has('/') and not fixed.has(0) and is_utf8(fixed)
}

// A value has to be one that the parameter would take as a whole segment. If it is the whole
// segment, dots would have made the path bad.
pub spec fn Slot.admits(self, segment: [u8]) -> Bool {
  @surrounds(segment)
    and @kind.admits(@middle_of(segment))
    and (@middle_of(segment).size == segment.size or not has_dot_piece(@middle_of(segment)))
}

// So in a good path, a segment fits just if what's between the fixed text could be a request's
// whole segment, and one of the parameter's type.
pub proof fn value_could_be_a_segment(slot: Slot, segment: [u8]) {
  require is_harmless(segment)

  spec value = slot.middle_of(segment)
  claim slot.admits(segment)
    == (segment == slot.before() + value + slot.after()
      and is_harmless(value)
      and slot.kind.admits(value))

  if slot.surrounds(segment) { utf8_match(segment, slot.before(), 0) }
}

// Whether the segment has the fixed text at its two ends, with no overlap.
pub spec fn Slot.surrounds(self, segment: [u8]) -> Bool {
  @before().size + @after().size <= segment.size
    and segment[..@before().size] == @before()
    and segment[segment.size - @after().size..] == @after()
}

pub spec fn Slot.middle_of(self, segment: [u8]) -> [u8] {
  if @surrounds(segment) { segment[@before().size..segment.size - @after().size] } else { [] }
}

pub spec fn Kind.admits(self, segment: [u8]) -> Bool {
  match self {
    :int(range) => spelled_number(segment) is some(number) and range.low <= number <= range.high
    :uuid => spells_uuid(segment)
    :text => segment.size > 0
    :rest => true
  }
}

// The 64-bit number that prints as exactly these bytes.
pub spec fn spelled_number(segment: [u8]) -> Int? {
  number = try parsed_int(segment)
  is_plain = segment == signed_decimal(number)
  if is_plain and Int.min_value() <= number <= Int.max_value() { number } else { none }
}

const uuid_layout: [u8] = "hhhhhhhh-hhhh-hhhh-hhhh-hhhhhhhhhhhh"

spec fn spells_uuid(segment: [u8]) -> Bool {
  segment.size == uuid_layout.size and every at in 0..segment.size {
    if uuid_layout[at] == 'h' {
      segment[at] is '0'..='9' | 'a'..='f' | 'A'..='F'
    } else {
      segment[at] == uuid_layout[at]
    }
  }
}

const longest_number = "-9223372036854775808".size

// Reads a number only as a link would write it. If 07 or +7 were 7 too, they would get past a
// fixed /7 and reach the route for other numbers.
pub fn number_in(segment: [u8]) -> Int? {
  claim result == spelled_number(segment)

  if segment.size > longest_number { return none }

  proof one_decimal(segment)
  proof if segment.size > 0 { one_decimal(segment[1..]) }
  match segment {
    ['0'] | ['1'..='9', ..] | ['-', '1'..='9', ..] => segment.to_int()
    else => none
  }
}

fn is_uuid(segment: [u8]) -> Bool {
  claim result == spells_uuid(segment)

  if segment.size != 36 { return false }
  for at, byte in segment {
    is_right = if at is 8 | 13 | 18 | 23 { byte == '-' } else { byte.to_digit(16) is not none }
    if not is_right { return false }
  }

  true
}

pub fn Kind.accepts(self, segment: [u8]) -> Bool {
  claim result == @admits(segment)

  match self {
    :int(range) => number_in(segment) is some(number) and range.low <= number <= range.high
    :uuid => is_uuid(segment)
    :text => not segment.is_empty()
    :rest => true
  }
}

// Whether the parameter is a whole segment.
pub fn Slot.is_bare(self) -> Bool {
  claim result == (@before().size == 0 and @after().size == 0)

  @frame is none
}

pub fn Slot.has_same_text(self, other: Slot) -> Bool {
  claim result == (@before() == other.before() and @after() == other.after())

  if @is_bare() { other.is_bare() } else { @frame == other.frame }
}

// How a value that has fixed text beside it is checked for a piece of dots. There are two checks,
// which give the same answer wherever both are allowed.
pub type DotCheck =
  // This suits any segment, such as one that's made from a link's value. It reads all of the value.
  | every_piece
  // A request may be tried on thousands of routes, which mustn't each read all of a long value. Its
  // segments were checked as they were decoded, so only a piece that's left by cutting the fixed
  // text off can be dots, as in /@..%2Fa for /@{who}.
  | end_pieces

pub spec fn DotCheck.suits(self, segment: [u8]) -> Bool {
  self is :every_piece or not has_dot_piece(segment)
}

// It's inline so that a bare parameter pays for no more than its type.
pub inline fn Slot.accepts(self, segment: [u8], dots: DotCheck = :every_piece) -> Bool {
  proved require dots.suits(segment)
  claim result == @admits(segment)

  if @is_bare() { return @kind.accepts(segment) }
  value = segment.strip_prefix(@before())?.strip_suffix(@after()) else return false
  proof if dots is :end_pieces { path.only_ends_gain_dots(@before(), value, @after()) }
  @kind.accepts(value) and match dots {
    :every_piece => not has_dots(value)
    :end_pieces => not has_dots_at_an_end(value)
  }
}

pub fn Slot.value_in(self, segment: [u8]) -> [u8] {
  from segment
  proved require @surrounds(segment)
  claim segment == @before() + result + @after() and result == @middle_of(segment)

  segment[@before().size..segment.size - @after().size]
}

pub fn Slot.segment_for(self, take value: List<u8>) -> Segment {
  claim result == @before() + value + @after()
  claim @surrounds(result) and @middle_of(result) == value

  if @is_bare() { value } else { concat([@before(), value, @after()]) }
}
