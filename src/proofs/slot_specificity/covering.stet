// Terms and lemmas for the proof that a slot covers another just if it takes that one's samples.

part of slot_specificity

spec fn sample_values(kind: Kind) -> List<List<u8>> {
  match kind {
    :int(range) => [
      signed_decimal(range.low),
      signed_decimal(range.low + 1),
      signed_decimal(range.high),
    ]
    :uuid => [uuid_of_zeros, uuid_of_ones]
    :text | :rest => ["x", "y", "/x", "x/"]
  }
}

spec fn passes(wide: Slot, segment: [u8]) -> Bool { has_dot_piece(segment) or wide.admits(segment) }

spec fn takes_samples(wide: Slot, narrow: Slot) -> Bool {
  every value in sample_values(narrow.kind) { passes(wide, around(narrow, value)) }
}

// The fixed text stops short of a value whose first and last bytes may vary.
proof fn text_stops_short(wide: Slot, narrow: Slot, a: [u8], b: [u8]) {
  require wide.surrounds(around(narrow, a)), wide.surrounds(around(narrow, b))
  require a.size > 0, a.size == b.size, a[0] != b[0], a[a.size - 1] != b[b.size - 1]
  claim wide.before().size <= narrow.before().size and wide.after().size <= narrow.after().size
}

proof fn samples_cover_text(wide: Slot, narrow: Slot, segment: [u8]) {
  require narrow.kind is :text | :rest, takes_samples(wide, narrow), not wide.has_same_text(narrow)
  require is_harmless(segment), narrow.admits(segment)
  claim wide.admits(segment)

  lead = narrow.before()
  trail = narrow.after()
  values = sample_values(narrow.kind)
  prove values[0] == "x" and values[1] == "y" and values[2] == "/x" and values[3] == "x/"
  plain_value_fits(narrow, "x")
  plain_value_fits(narrow, "y")
  text_stops_short(wide, narrow, "x", "y")
  head = lead[wide.before().size..]
  tail = trail[..trail.size - wide.after().size]
  value_is_kept_whole(wide, lead, "x", trail)
  prove (head + "x" + tail)[head.size] == 'x'
  prove wide.kind is :text | :rest

  value = narrow.middle_of(segment)
  middle_is_wrapped(narrow, segment)
  prove narrow.kind is :text
  prove not has_dot_piece(value)
  same_dots(wide, narrow, "/x")
  same_dots(wide, narrow, "x/")
  same_dots(wide, narrow, value)
}

// Says which values make a bad path in the narrow slot, and which of the others the wide one takes.
proof fn same_dots(wide: Slot, narrow: Slot, value: [u8]) {
  require narrow.before().starts_with(wide.before()), narrow.after().ends_with(wide.after())
  require wide.kind is :text | :rest, value.size > 0, not has_dot_piece(value)

  spec head = narrow.before()[wide.before().size..]
  spec tail = narrow.after()[..narrow.after().size - wide.after().size]
  spec opens = value[0] == '/'
  spec closes = value[value.size - 1] == '/'
  claim has_dot_piece(around(narrow, value))
    == (is_dots(narrow.before()) and opens or is_dots(narrow.after()) and closes)
  claim if not has_dot_piece(around(narrow, value)) {
    wide.admits(around(narrow, value)) == not (is_dots(head) and opens or is_dots(tail) and closes)
  }

  value_is_kept_whole(wide, narrow.before(), value, narrow.after())
  dots_beside(narrow.before(), value, narrow.after())
}

proof fn samples_cover_uuid(wide: Slot, narrow: Slot, segment: [u8]) {
  require narrow.kind is :uuid, takes_samples(wide, narrow), narrow.admits(segment)
  claim wide.admits(segment)

  lead = narrow.before()
  trail = narrow.after()
  plain_value_fits(narrow, uuid_of_zeros)
  plain_value_fits(narrow, uuid_of_ones)
  text_stops_short(wide, narrow, uuid_of_zeros, uuid_of_ones)
  head = lead[wide.before().size..]
  tail = trail[..trail.size - wide.after().size]
  value_is_kept_whole(wide, lead, uuid_of_zeros, trail)

  value = narrow.middle_of(segment)
  middle_is_wrapped(narrow, segment)
  plain_value_has_no_dots(head, value, tail)
  if wide.kind is :int(_) | :uuid { typed_value_is_plain(wide.kind, head + uuid_of_zeros + tail) }
}

// Fixed text can hold only one of a range's numbers.
proof fn range_is_in_value(wide: Slot, narrow: Slot, low: Int, high: Int) {
  require low < high, wide.surrounds(numbered(narrow, low))
  require wide.surrounds(numbered(narrow, low + 1)), wide.surrounds(numbered(narrow, high))
  claim is_in_value(narrow, low, wide) and is_in_value(narrow, high, wide)

  if wide.after().size > narrow.after().size { number_is_in_text_after(narrow, low, wide) }

  if wide.before().size > lead_of(narrow, low).size {
    text_holds_one_number(narrow, low, wide, high)
  }
}

proof fn text_holds_one_number(slot: Slot, number: Int, other: Slot, second: Int) {
  require other.surrounds(numbered(slot, number)), other.surrounds(numbered(slot, second))
  require other.before().size > lead_of(slot, number).size
  claim number == second
}

proof fn samples_cover_range(wide: Slot, narrow: Slot, range: Range, number: Int) {
  require narrow.kind == :int(range), takes_samples(wide, narrow), range.low <= number <= range.high
  claim wide.admits(numbered(narrow, number))

  low = range.low
  high = range.high
  numbered_fits(narrow, low)
  numbered_fits(narrow, low + 1)
  numbered_fits(narrow, high)
  range_is_in_value(wide, narrow, low, high)
  ends_cover_range(wide, narrow, low, number, high)
}

// A slot that has both ends of a range in its value takes every number between them.
proof fn ends_cover_range(wide: Slot, narrow: Slot, low: Int, number: Int, high: Int) {
  require low <= number <= high, is_in_value(narrow, low, wide), is_in_value(narrow, high, wide)
  require wide.admits(numbered(narrow, low)), wide.admits(numbered(narrow, high))
  claim wide.admits(numbered(narrow, number))

  end = if number < 0 { low } else { high }
  digits_can_change(narrow, low, wide, low)
  digits_can_change(narrow, high, wide, high)
  digits_can_change(narrow, end, wide, number)
  head = head_of(narrow, end, wide)
  low_head = head_of(narrow, low, wide)
  high_head = head_of(narrow, high, wide)
  tail = tail_of(narrow, wide)
  if wide.kind is :int(outer) {
    digits_in_number(low_head, magnitude(low), tail, outer)
    digits_in_number(high_head, magnitude(high), tail, outer)
    digits_in_number(head, magnitude(number), tail, outer)
  }

  if wide.kind is :uuid {
    prove (low < 0) == (high < 0)
    larger_is_no_shorter(min(magnitude(low), magnitude(high)), magnitude(number))
    larger_is_no_shorter(magnitude(number), magnitude(end))
    digits_in_uuid(head, digits_of(end), digits_of(number), tail)
  }
}

proof fn samples_cover(wide: Slot, narrow: Slot, segment: [u8]) {
  require not wide.has_same_text(narrow), takes_samples(wide, narrow)
  require is_harmless(segment), narrow.admits(segment)
  claim wide.admits(segment)

  match narrow.kind {
    :int(range) => samples_cover_range(wide, narrow, range, number_at(narrow, segment))
    :uuid => samples_cover_uuid(wide, narrow, segment)
    :text | :rest => samples_cover_text(wide, narrow, segment)
  }
}

proof fn kinds_cover(wide: Slot, narrow: Slot, segment: [u8]) {
  require wide.has_same_text(narrow), kind_covers(wide.kind, narrow.kind), narrow.admits(segment)
  claim wide.admits(segment)
}

proof fn samples_tell_kinds_apart(wide: Slot, narrow: Slot) {
  require wide.has_same_text(narrow),
    not kind_covers(wide.kind, narrow.kind),
    narrow.kind is not :rest
  claim not takes_samples(wide, narrow)

  values = sample_values(narrow.kind)
  if narrow.kind is :int(range) {
    number_is_spelled(range.low)
    number_is_spelled(range.high)
    plain_value_fits(wide, values[2])
  }

  plain_value_fits(wide, values[0])
}

proof fn sample_fits(slot: Slot, at: Int) {
  require 0 <= at < sample_values(slot.kind).size

  spec segment = around(slot, sample_values(slot.kind)[at])
  claim slot.admits(segment)
  claim is_ordinary(segment) or at >= 2 and has_dot_piece(segment)

  value = sample_values(slot.kind)[at]
  if slot.kind is :int(range) {
    numbered_fits(slot, range.low)
    numbered_fits(slot, range.low + 1)
    numbered_fits(slot, range.high)
  } else if at < 2 {
    plain_value_fits(slot, value)
  } else {
    around_has_middle(slot, value)
    utf8_ascii(value)
    utf8_join(slot.before(), value)
    utf8_join(slot.before() + value, slot.after())
  }
}

proof fn failed_sample_escapes(wide: Slot, narrow: Slot) {
  claim takes_samples(wide, narrow) or any segment: AnySegment {
    is_ordinary(segment.bytes) and narrow.admits(segment.bytes) and not wide.admits(segment.bytes)
  }

  values = sample_values(narrow.kind)
  if values.find_where(value => not passes(wide, around(narrow, value))) is some(at) {
    sample_fits(narrow, at)
  }
}

proof fn covering_is_including(wide: Slot, narrow: Slot) {
  spec is_alike = wide.has_same_text(narrow)
  spec is_covered = if is_alike {
    kind_covers(wide.kind, narrow.kind)
  } else {
    takes_samples(wide, narrow)
  }

  claim is_covered == includes(wide, narrow)

  if is_covered {
    prove every segment: AnySegment {
      if is_harmless(segment.bytes) and narrow.admits(segment.bytes) { wide.admits(segment.bytes) }
    } by {
      if not is_alike { samples_cover(wide, narrow, segment.bytes) }
    }
  } else if narrow.kind is not :rest {
    // Only a rest has no sample that escapes, and there the empty segment does.
    if is_alike { samples_tell_kinds_apart(wide, narrow) }
    failed_sample_escapes(wide, narrow)
  }
}

// One of two segments that the slot takes.
pub spec fn sample(slot: Slot, is_first: Bool) -> List<u8> {
  opaque

  claim is_ordinary(result) and slot.admits(result) by {
    sample_fits(slot, if is_first { 0 } else { 1 })
  }

  around(slot, sample_values(slot.kind)[if is_first { 0 } else { 1 }])
}

pub proof fn samples_differ(slot: Slot) { claim sample(slot, true) != sample(slot, false) }
