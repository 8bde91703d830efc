// Terms and lemmas for the proof that two slots that share a segment share one that's proposed.

part of slot_specificity

spec fn both_admit(a: Slot, b: Slot, segment: [u8]) -> Bool {
  a.admits(segment) and b.admits(segment)
}

spec fn overlay_of(slot: Slot, other: Slot) -> List<u8> {
  around(other, middle_by_size(around(slot, uuid_of_ones), other))
}

spec fn middle_by_size(segment: [u8], slot: Slot) -> [u8] {
  start = slot.before().size
  end = segment.size - slot.after().size
  if start <= end { segment[start..end] } else { [] }
}

spec fn widest_of(a: Slot, b: Slot) -> List<u8> {
  longer(a.before(), b.before()) + "x" + longer(a.after(), b.after())
}

// Whether the other takes one of the slot's proposals, which the slot takes too.
spec fn is_met(slot: Slot, other: Slot) -> Bool {
  match slot.kind {
    :int(range) => any number: Int {
      is_in(number, slot)
        and other.admits(numbered(slot, number))
        and (number == range.low or number == range.high or not is_in_value(slot, number, other))
    }
    :uuid => other.before().size + other.after().size <= around(slot, uuid_of_ones).size
      and both_admit(slot, other, overlay_of(slot, other))
    :text | :rest => both_admit(slot, other, widest_of(slot, other))
  }
}

proof fn number_meets(slot: Slot, other: Slot, range: Range, number: Int) {
  require slot.kind == :int(range), is_in(number, slot), other.admits(numbered(slot, number))
  require number == range.low or number == range.high or not is_in_value(slot, number, other)
  claim is_met(slot, other)
}

proof fn texts_meet(a: Slot, b: Slot) {
  require a.kind is :text | :rest, b.kind is :text | :rest, have_like_ends(a, b)
  claim is_met(a, b)
}

// The overlay differs from a shared segment only by a 1 for each hex digit that's in both values.
proof fn overlay_is_alike(slot: Slot, other: Slot, segment: [u8]) {
  require slot.kind is :uuid, slot.admits(segment), other.surrounds(segment)

  spec overlay = overlay_of(slot, other)
  spec start = max(slot.before().size, other.before().size)
  spec end = segment.size - max(slot.after().size, other.after().size)
  claim overlay.size == segment.size and segment.size == around(slot, uuid_of_ones).size
  claim every at in 0..segment.size {
    if start <= at < end and segment[at] != '-' {
      overlay[at] == '1' and segment[at] is '0'..='9' | 'a'..='f' | 'A'..='F'
    } else {
      overlay[at] == segment[at]
    }
  }

  claim slot.admits(overlay) and other.surrounds(overlay) and not overlay.has('/')

  ones = around(slot, uuid_of_ones)
  value = slot.middle_of(segment)
  first = slot.before().size
  middle_is_wrapped(slot, segment)
  prove ones.size == segment.size
  prove every at in 0..36 {
    if value[at] == '-' {
      uuid_of_ones[at] == '-'
    } else {
      uuid_of_ones[at] == '1' and value[at] is '0'..='9' | 'a'..='f' | 'A'..='F'
    }
  }

  prove slot.surrounds(overlay)
  changed = slot.middle_of(overlay)
  prove every at in 0..36 {
    changed[at] == overlay[first + at]
      and (changed[at] == value[at] or changed[at] == uuid_of_ones[at])
  }

  prove slot.kind.admits(changed)
  plain_value_fits(slot, changed)
}

proof fn uuid_meets(slot: Slot, other: Slot, segment: [u8]) {
  require slot.kind is :uuid, other.kind is not :int(_), both_admit(slot, other, segment)
  claim is_met(slot, other)

  overlay_is_alike(slot, other, segment)
  overlay = overlay_of(slot, other)
  value = other.middle_of(segment)
  changed = other.middle_of(overlay)
  prove changed.size == value.size

  prove every at in 0..value.size {
    changed[at] == value[at] or changed[at] == '1' and value[at] != '-'
  }

  one_piece(changed)
  prove other.kind.admits(changed)
}

// The end of the range that has the number's sign, and is furthest from 0.
spec fn far_end(range: Range, number: Int) -> Int {
  if number < 0 { range.low } else { range.high }
}

proof fn ranges_meet(slot: Slot, other: Slot, own: Range, outer: Range, number: Int) {
  require slot.kind == :int(own), other.kind == :int(outer), is_in(number, slot)
  require other.admits(numbered(slot, number)), is_in_value(slot, number, other)
  claim is_met(slot, other) or is_met(other, slot)

  head = head_of(slot, number, other)
  tail = tail_of(slot, other)
  digits_can_change(slot, number, other, number)
  digits_in_number(head, magnitude(number), tail, outer)
  theirs = if head.size == 0 { magnitude(number) } else { -magnitude(number) }

  // The far end that's nearer to 0 is in both.
  size = min(magnitude(far_end(own, number)), magnitude(far_end(outer, theirs)))
  end = if number < 0 { -size } else { size }
  digits_can_change(slot, number, other, end)
  digits_in_number(head, size, tail, outer)
  if end != far_end(own, number) {
    numbered_fits(slot, end)
    number_meets(other, slot, outer, far_end(outer, theirs))
  }
}

proof fn ones_are_a_number(size: Int) {
  require size > 0

  spec ones = repeated_byte('1', size)
  claim value_of_digits(ones, 10) > 0 and decimal(value_of_digits(ones, 10)) == ones
}

proof fn overlay_has_ones(slot: Slot, other: Slot, number: Int, ones: Int) {
  require other.kind is :uuid,
    other.admits(numbered(slot, number)),
    is_in_value(slot, number, other)
  require (ones < 0) == (number < 0), digits_of(ones) == repeated_byte('1', digits_of(number).size)
  claim overlay_of(other, slot) == numbered(slot, ones)

  segment = numbered(slot, number)
  overlay_is_alike(other, slot, segment)
}

// If neither end of the range has as many digits as the number, it has every number that does.
proof fn range_meets_uuid(slot: Slot, other: Slot, range: Range, number: Int) {
  require slot.kind == :int(range), other.kind is :uuid, is_in(number, slot)
  require other.admits(numbered(slot, number)), is_in_value(slot, number, other)
  claim is_met(slot, other) or is_met(other, slot)

  size = digits_of(number).size
  ones_are_a_number(size)
  unsigned = value_of_digits(repeated_byte('1', size), 10)
  ones = if number < 0 { -unsigned } else { unsigned }
  if is_in(ones, slot) {
    overlay_has_ones(slot, other, number, ones)
    overlay_is_alike(other, slot, numbered(slot, number))
    numbered_fits(slot, ones)
  } else {
    end = if ones < range.low { range.low } else { range.high }
    larger_is_no_shorter(min(magnitude(number), unsigned), magnitude(end))
    larger_is_no_shorter(magnitude(end), max(magnitude(number), unsigned))
    digits_can_change(slot, number, other, number)
    digits_can_change(slot, number, other, end)
    digits_in_uuid(
      head_of(slot, number, other),
      digits_of(number),
      digits_of(end),
      tail_of(slot, other),
    )
  }
}

proof fn range_meets(slot: Slot, other: Slot, range: Range, segment: [u8]) {
  require slot.kind == :int(range), both_admit(slot, other, segment)
  claim is_met(slot, other) or is_met(other, slot)

  number = number_at(slot, segment)
  if not is_in_value(slot, number, other) {
    // A number in the other's fixed text is proposed as it is.
    number_meets(slot, other, range, number)
  } else if other.kind is :int(outer) {
    ranges_meet(slot, other, range, outer, number)
  } else if other.kind is :uuid {
    range_meets_uuid(slot, other, range, number)
  } else {
    digits_can_change(slot, number, other, far_end(range, number))
  }
}

proof fn sharing_is_meeting(a: Slot, b: Slot) {
  claim if share_a_segment(a, b) { have_like_ends(a, b) and (is_met(a, b) or is_met(b, a)) }

  prove every segment: AnySegment {
    if both_admit(a, b, segment.bytes) { have_like_ends(a, b) and (is_met(a, b) or is_met(b, a)) }
  } by {
    // Each pair of types has its own reason.
    match (a.kind, b.kind) {
      (:int(range), _) => range_meets(a, b, range, segment.bytes)
      (_, :int(range)) => range_meets(b, a, range, segment.bytes)
      (:uuid, _) => uuid_meets(a, b, segment.bytes)
      (_, :uuid) => uuid_meets(b, a, segment.bytes)
      else => texts_meet(a, b)
    }
  }
}

proof fn typed_segment_is_ordinary(slot: Slot, segment: [u8]) {
  require slot.kind is :int(_) | :uuid
  claim if slot.admits(segment) { is_ordinary(segment) }

  if slot.admits(segment) { plain_value_fits(slot, slot.middle_of(segment)) }
}

proof fn segment_is_shared(a: Slot, b: Slot, bytes: [u8]) {
  require both_admit(a, b, bytes)
  claim share_a_segment(a, b)
  claim if is_ordinary(bytes) {
    any segment: AnySegment {
      is_ordinary(segment.bytes) and both_admit(a, b, segment.bytes)
    }
  }
}

proof fn met_is_ordinary(a: Slot, b: Slot) {
  require is_met(a, b)
  claim any segment: AnySegment {
    is_ordinary(segment.bytes) and both_admit(a, b, segment.bytes)
  }

  match a.kind {
    :int(_) => {
      prove every number: Int {
        if is_in(number, a) and b.admits(numbered(a, number)) {
          any segment: AnySegment {
            is_ordinary(segment.bytes) and both_admit(a, b, segment.bytes)
          }
        }
      } by {
        numbered_fits(a, number)
      }
    }
    :uuid => typed_segment_is_ordinary(a, overlay_of(a, b))
    :text | :rest => {}
  }
}

// So slots that share a segment share one that a request can have.
pub proof fn shared_can_be_ordinary(a: Slot, b: Slot) {
  require share_a_segment(a, b)
  claim any segment: AnySegment {
    is_ordinary(segment.bytes) and a.admits(segment.bytes) and b.admits(segment.bytes)
  }

  sharing_is_meeting(a, b)
  if is_met(a, b) { met_is_ordinary(a, b) } else { met_is_ordinary(b, a) }
}

proof fn kinds_decide_sharing(a: Slot, b: Slot) {
  require a.has_same_text(b)
  claim kinds_overlap(a.kind, b.kind) == share_a_segment(a, b)

  if not kinds_overlap(a.kind, b.kind) {
    prove every segment: AnySegment { not both_admit(a, b, segment.bytes) } by {
      prove a.middle_of(segment.bytes) == b.middle_of(segment.bytes)
    }

    unfold share_a_segment(a, b)
  } else if (a.kind, b.kind) is (:int(first), :int(second)) {
    numbered_fits(a, max(first.low, second.low))
    numbered_fits(b, max(first.low, second.low))
    segment_is_shared(a, b, numbered(a, max(first.low, second.low)))
  } else if kind_covers(a.kind, b.kind) {
    kinds_cover(a, b, sample(b, true))
    segment_is_shared(a, b, sample(b, true))
  } else {
    kinds_cover(b, a, sample(a, true))
    segment_is_shared(a, b, sample(a, true))
  }
}
