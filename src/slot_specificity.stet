// Compares two parameters by the segments that they take. Fixed text on one may fall inside the
// other's value, as in p-{n:1..9} and p{n:int}, so a few telling segments are tried on both.

part proofs/slot_specificity/values
part proofs/slot_specificity/numbers
part proofs/slot_specificity/covering
part proofs/slot_specificity/sharing

import ./path { Segment, has_dot_piece, has_dots, is_harmless }
import ./slots { Kind, Range, Slot, can_share_a_segment, spelled_number }

const uuid_of_zeros: [u8] = "00000000-0000-0000-0000-000000000000"
const uuid_of_ones: [u8] = "11111111-1111-1111-1111-111111111111"
const digits = ascii_set("0123456789")

// A segment of any length, for a claim to range over.
pub spec data AnySegment { bytes: List<u8> }

// Whether a request could have the segment anywhere in its path.
pub spec fn is_ordinary(segment: [u8]) -> Bool { segment.size > 0 and is_harmless(segment) }

// Whether `wide` takes every segment that `narrow` takes in a good path.
pub spec fn includes(wide: Slot, narrow: Slot) -> Bool {
  opaque
  every segment: AnySegment {
    if is_harmless(segment.bytes) and narrow.admits(segment.bytes) { wide.admits(segment.bytes) }
  }
}

pub fn covers(wide: Slot, narrow: Slot) -> Bool {
  claim result == includes(wide, narrow) by { covering_is_including(wide, narrow) }

  if wide.has_same_text(narrow) { return kind_covers(wide.kind, narrow.kind) }
  samples(narrow).all(segment => has_dots(segment) or wide.accepts(segment))
}

fn kind_covers(wide: Kind, narrow: Kind) -> Bool {
  match wide {
    :rest => true
    :text => narrow is not :rest
    :uuid => narrow is :uuid
    :int(outer) => narrow is :int(inner) and outer.low <= inner.low and inner.high <= outer.high
  }
}

// A slot that takes those of these that aren't bad paths takes all of this one's segments. The
// first two values end differently, so that no fixed text fits both.
fn samples(slot: Slot) -> List<Segment> {
  claim result.size == sample_values(slot.kind).size
  claim every at, value in sample_values(slot.kind) { result[at] == around(slot, value) }

  values: List<List<u8>> = match slot.kind {
    :int(range) => [written(range.low), written(range.low + 1), written(range.high)]
    :uuid => [uuid_of_zeros, uuid_of_ones]
    // A slash makes a piece of the dots beside it, so v{x} doesn't take all that v.{x} does.
    :text | :rest => ["x", "y", "/x", "x/"]
  }

  values.map(value => slot.segment_for(value))
}

pub spec fn share_a_segment(a: Slot, b: Slot) -> Bool {
  opaque
  any segment: AnySegment { a.admits(segment.bytes) and b.admits(segment.bytes) }
}

pub fn overlap(a: Slot, b: Slot) -> Bool {
  claim result == share_a_segment(a, b) by {
    if a.has_same_text(b) { kinds_decide_sharing(a, b) }
  }

  if a.has_same_text(b) { kinds_overlap(a.kind, b.kind) } else { shared_segment(a, b) is not none }
}

fn kinds_overlap(a: Kind, b: Kind) -> Bool {
  if (a, b) is (:int(first), :int(second)) {
    return first.low <= second.high and second.low <= first.high
  }

  // Only ranges can overlap in part.
  kind_covers(a, b) or kind_covers(b, a)
}

// Returns a segment that fits both, if there is one.
pub fn shared_segment(a: Slot, b: Slot) -> Segment? {
  claim (result is not none) == share_a_segment(a, b) by { sharing_is_meeting(a, b) }

  claim if result is some(segment) {
    is_ordinary(segment) and a.admits(segment) and b.admits(segment)
  }

  if not have_like_ends(a, b) { return none }

  // The examples come first, since they're the easiest to read in a message.
  candidates = [example(a), example(b)] + proposals(a, b) + proposals(b, a)
  candidates.first_where(segment => a.accepts(segment) and b.accepts(segment))
}

// Whether one segment could begin and end with the fixed text of both.
fn have_like_ends(a: Slot, b: Slot) -> Bool {
  (a.before().starts_with(b.before()) or b.before().starts_with(a.before()))
    and (a.after().ends_with(b.after()) or b.after().ends_with(a.after()))
}

pub fn example(slot: Slot) -> Segment {
  claim is_ordinary(result) and slot.admits(result) by {
    match slot.kind {
      :int(range) => numbered_fits(slot, min(max(1, range.low), range.high))
      :uuid => plain_value_fits(slot, uuid_of_zeros)
      :text | :rest => plain_value_fits(slot, "x")
    }
  }

  slot.segment_for(match slot.kind {
    :int(range) => written(min(max(1, range.low), range.high))
    :uuid => copy uuid_of_zeros
    :text | :rest => ['x']
  })
}

// If two slots share a segment, they share one that one of them proposes to the other.
fn proposals(slot: Slot, other: Slot) -> List<Segment> {
  claim if is_met(slot, other) {
    any segment in result { both_admit(slot, other, segment) }
  }

  claim every segment in result {
    if slot.admits(segment) { is_ordinary(segment) }
  } by {
    if slot.kind is :int(_) | :uuid { typed_segment_is_ordinary(slot, segment) }
  }

  match slot.kind {
    // A number is either in the other's fixed text or in its value. There an end of a range will
    // do, unless the value is a UUID, whose own proposal has the number of digits that it needs.
    :int(range) => {
      numbers = [written(range.low), written(range.high)] + numbers_in_text(slot, other)
      segments = numbers.map(number => slot.segment_for(number))
      prove every number: Int {
        if is_in(number, slot) and numbers.has(signed_decimal(number)) {
          segments.has(numbered(slot, number)) and slot.admits(numbered(slot, number))
        }
      }

      segments
    }
    :uuid => [overlaid(slot.segment_for(copy uuid_of_ones), other) else return []]
    :text | :rest => [
      concat([longer(slot.before(), other.before()), "x", longer(slot.after(), other.after())]),
    ]
  }
}

// What the other's fixed text has where the slot's number would be. A - may or may not be its sign.
fn numbers_in_text(slot: Slot, other: Slot) -> List<List<u8>> {
  claim every number: Int {
    if other.surrounds(numbered(slot, number)) and not is_in_value(slot, number, other) {
      result.has(signed_decimal(number))
    }
  }

  var numbers = List<List<u8>>()
  if other.before().strip_prefix(slot.before()) is some(text) and not text.is_empty() {
    numbers.push(copy text[..text.skip(1, digits)])
  }

  if other.after().strip_suffix(slot.after()) is some(text) {
    unsigned = text[text.trim_end_chars(digits).size..]
    numbers.append([copy unsigned, concat(["-", unsigned])])
  }

  numbers
}

// The segment with the slot's fixed text written over its ends.
fn overlaid(segment: [u8], slot: Slot) -> Segment? {
  middle = try segment.slice(slot.before().size, segment.size - slot.after().size)
  slot.segment_for(copy middle)
}

fn longer(a: [u8], b: [u8]) -> [u8] {
  if a.size >= b.size { a } else { b }
}

fn written(number: Int) -> List<u8> {
  claim result == signed_decimal(number)

  "{number}".into_bytes()
}
