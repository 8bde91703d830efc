// Terms and lemmas about where a number's digits can be in another slot. No digit is directly
// beside a value, so they're all in its text before, all in its value or all in its text after.

part of slot_specificity

spec fn numbered(slot: Slot, number: Int) -> List<u8> { around(slot, signed_decimal(number)) }

spec fn magnitude(number: Int) -> Int {
  if number < 0 { -number } else { number }
}

spec fn digits_of(number: Int) -> List<u8> { decimal(magnitude(number)) }

// What comes before the digits.
spec fn lead_of(slot: Slot, number: Int) -> List<u8> {
  if number < 0 { slot.before() + ['-'] } else { slot.before() }
}

spec fn is_in(number: Int, slot: Slot) -> Bool {
  slot.kind is :int(range) and range.low <= number <= range.high
}

// Whether the digits are in the other's value.
spec fn is_in_value(slot: Slot, number: Int, other: Slot) -> Bool {
  other.before().size <= lead_of(slot, number).size and other.after().size <= slot.after().size
}

// What the other's value has before and after those digits.
spec fn head_of(slot: Slot, number: Int, other: Slot) -> List<u8> {
  lead_of(slot, number)[min(other.before().size, lead_of(slot, number).size)..]
}

spec fn tail_of(slot: Slot, other: Slot) -> List<u8> {
  slot.after()[..max(slot.after().size - other.after().size, 0)]
}

spec fn are_digits(text: [u8]) -> Bool {
  text.size > 0 and every c in text { '0' <= c <= '9' }
}

proof fn number_is_spelled(number: Int) {
  claim spelled_number(signed_decimal(number))
    == if Int.min_value() <= number <= Int.max_value() { some(number) } else { none }
  claim is_plain(signed_decimal(number))
}

proof fn numbered_fits(slot: Slot, number: Int) {
  require is_in(number, slot)

  spec segment = numbered(slot, number)
  claim slot.admits(segment) and is_harmless(segment) and segment.size > 0
  claim segment == lead_of(slot, number) + digits_of(number) + slot.after()

  plain_value_fits(slot, signed_decimal(number))
}

spec fn number_at(slot: Slot, segment: [u8]) -> Int {
  spelled_number(slot.middle_of(segment)) else 0
}

proof fn larger_is_no_shorter(small: Int, large: Int) {
  require 0 <= small <= large
  decreases large
  claim decimal(small).size <= decimal(large).size

  if small >= 10 { larger_is_no_shorter(small / 10, large / 10) }
}

// Text that reaches the last digit begins before the first.
proof fn number_is_in_text_after(slot: Slot, number: Int, other: Slot) {
  require other.surrounds(numbered(slot, number)), other.after().size > slot.after().size

  spec text = other.after()
  spec end = text.size - slot.after().size
  spec start = end - digits_of(number).size
  claim 0 < start and text[start..end] == digits_of(number) and text[end..] == slot.after()
  claim text[start - 1] is not '0'..='9'
}

// If the digits are in the other's value, so are those of any number with the same sign.
proof fn digits_can_change(slot: Slot, number: Int, other: Slot, changed: Int) {
  require other.surrounds(numbered(slot, number)), is_in_value(slot, number, other)
  require (number < 0) == (changed < 0)

  spec head = head_of(slot, number, other)
  spec tail = tail_of(slot, other)
  spec value = head + digits_of(changed) + tail
  claim other.surrounds(numbered(slot, changed))
    and other.middle_of(numbered(slot, changed)) == value
  claim other.admits(numbered(slot, changed)) == other.kind.admits(value)
  claim head.last() is not some('0'..='9') and tail.first() is not some('0'..='9')

  plain_value_has_no_dots(head, digits_of(changed), tail)
}

// Only a minus sign can be beside digits that are part of a number.
proof fn digits_in_number(head: [u8], size: Int, tail: [u8], range: Range) {
  require size >= 0, head.last() is not some('0'..='9'), tail.first() is not some('0'..='9')
  claim Kind.int(range).admits(head + decimal(size) + tail)
    == (tail.size == 0
      and (head.size == 0 and range.low <= size <= range.high
        or head == "-" and size > 0 and range.low <= -size <= range.high))
}

proof fn digits_in_uuid(head: [u8], these: [u8], others: [u8], tail: [u8]) {
  require are_digits(these), are_digits(others), these.size == others.size
  require Kind.uuid.admits(head + these + tail)
  claim Kind.uuid.admits(head + others + tail)
}
