// Compares two parameters by the segments that they take. Fixed text on one may fall inside the
// other's value, as in p-{n:1..9} and p{n:int}, so a few telling segments are tried on both.

import ./path { Segment, has_dots, is_harmless }
import ./shape { Kind, Range, Slot }

const uuid_of_zeros: [u8] = "00000000-0000-0000-0000-000000000000"
const uuid_of_ones: [u8] = "11111111-1111-1111-1111-111111111111"

// Whether `wide` takes every segment that `narrow` takes in a good path.
pub fn covers(wide: Slot, narrow: Slot) -> Bool {
  if wide.has_same_text(narrow) { return kind_covers(wide.kind, narrow.kind) }
  samples(narrow).all(segment => has_dots(segment) or wide.accepts(segment))
}

fn kind_covers(wide: Kind, narrow: Kind) -> Bool {
  match wide {
    :rest => true
    :text => narrow is not :rest
    :uuid => narrow is :uuid
    :int(outer) => narrow is :int(inner) and outer.low <= inner.low and inner.high <= outer.high
  }
}

// Whatever takes these takes all of the slot's segments. Two values differ in their last byte, and
// but for numbers in their first, so no fixed text can stand in for that part of the value.
fn samples(slot: Slot) -> List<Segment> {
  values: List<List<u8>> = match slot.kind {
    :int(range) => [written(range.low), written(range.low + 1), written(range.high)]
    :uuid => [uuid_of_zeros, uuid_of_ones]
    // A slash makes a piece of the dots beside it, so v{x} doesn't take all that v.{x} does.
    :text | :rest => ["x", "y", "/x", "x/"]
  }

  values.map(value => slot.segment_for(value))
}

fn written(number: Int) -> List<u8> { "{number}".into_bytes() }
