// Terms and lemmas about one slot's value, as another slot sees it.

part of slot_specificity

spec fn around(slot: Slot, value: [u8]) -> List<u8> { slot.before() + value + slot.after() }

proof fn around_has_middle(slot: Slot, value: [u8]) {
  claim slot.surrounds(around(slot, value)) and slot.middle_of(around(slot, value)) == value
}

proof fn middle_is_wrapped(slot: Slot, segment: [u8]) {
  require slot.surrounds(segment)
  claim segment == around(slot, slot.middle_of(segment))
}

// If a slot's fixed text doesn't reach into a value, it doesn't matter what that is.
proof fn value_is_kept_whole(slot: Slot, lead: [u8], value: [u8], trail: [u8]) {
  require slot.before().size <= lead.size, slot.after().size <= trail.size

  spec segment = lead + value + trail
  claim slot.surrounds(segment)
    == (lead.starts_with(slot.before()) and trail.ends_with(slot.after()))
  claim if slot.surrounds(segment) {
    slot.middle_of(segment)
      == lead[slot.before().size..] + value + trail[..trail.size - slot.after().size]
  }
}

spec fn is_dots(piece: [u8]) -> Bool { piece == "." or piece == ".." }

proof fn one_piece(segment: [u8]) {
  require not segment.has('/')
  claim has_dot_piece(segment) == is_dots(segment)
}

proof fn first_piece_grows(head: [u8], value: [u8]) {
  require not head.has('/')
  claim (head + value).parts('/') == [head + value.parts('/')[0]] + value.parts('/')[1..]
}

proof fn last_piece_grows(value: [u8], tail: [u8]) {
  require not tail.has('/')
  decreases value.size

  spec pieces = value.parts('/')
  claim (value + tail).parts('/') == pieces[..pieces.size - 1] + [pieces[pieces.size - 1] + tail]
  claim (pieces[pieces.size - 1].size == 0) == (value.size == 0 or value[value.size - 1] == '/')

  if value.find('/') is some(at) { last_piece_grows(value[at + 1..], tail) }
}

// Text beside a good value makes a piece of dots only if it's dots itself, and meets a slash.
proof fn dots_beside(head: [u8], value: [u8], tail: [u8]) {
  require not head.has('/'), not tail.has('/'), value.size > 0, not has_dot_piece(value)
  claim has_dot_piece(head + value + tail)
    == (is_dots(head) and value[0] == '/' or is_dots(tail) and value[value.size - 1] == '/')

  if value.has('/') {
    first_piece_grows(head, value)
    last_piece_grows(head + value, tail)
  }
}

// Whether it's ASCII with no zero byte, dot or slash, as a number, a UUID and x are.
spec fn is_plain(value: [u8]) -> Bool {
  value.size > 0 and every c in value { 0 < c < 128 and c != '.' and c != '/' }
}

proof fn plain_value_is_harmless(head: [u8], value: [u8], tail: [u8]) {
  require can_share_a_segment(head), can_share_a_segment(tail), is_plain(value)
  claim is_harmless(head + value + tail) and not (head + value + tail).has('/')
}

proof fn plain_value_has_no_dots(head: [u8], value: [u8], tail: [u8]) {
  require not head.has('/'), not tail.has('/'), is_plain(value)
  claim not has_dot_piece(head + value + tail)
}

proof fn typed_value_is_plain(kind: Kind, value: [u8]) {
  require kind is :int(_) | :uuid, kind.admits(value)
  claim is_plain(value) and (if kind is :uuid { value.size == 36 } else { value.size <= 20 })
}

proof fn plain_value_fits(slot: Slot, value: [u8]) {
  require is_plain(value)
  claim slot.admits(around(slot, value)) == slot.kind.admits(value)
  claim is_harmless(around(slot, value)) and not around(slot, value).has('/')

  plain_value_is_harmless(slot.before(), value, slot.after())
}
