// Terms and lemmas about pieces of dots, and for the proof that a path that was written reads back.

part of path

proof fn slash_separates_dots(left: [u8], right: [u8]) {
  claim has_dot_piece(left + ['/'] + right) == (has_dot_piece(left) or has_dot_piece(right))
}

// A value's inner pieces are pieces of its segment too, so in a good path they aren't dots.
pub proof fn only_ends_gain_dots(before: [u8], value: [u8], after: [u8]) {
  require not has_dot_piece(before + value + after)
  claim has_dot_piece(value) == has_dots_at_an_end(value)

  if value.find('/') is some(first) and value.find_last('/') is some(last) {
    head = value[..first]
    tail = value[last + 1..]
    parts_one(head, '/')
    parts_one(tail, '/')
    prove has_dots_at_an_end(value) == (has_dot_piece(head) or has_dot_piece(tail))
    prove value == head + ['/'] + value[first + 1..]
    if first < last {
      inner = value[first + 1..last]
      prove value[first + 1..] == inner + ['/'] + tail
      slash_separates_dots(before + head, inner + ['/'] + (tail + after))
    }
  }
}

spec fn joined(segments: [Segment]) -> List<u8> {
  last = segments.last() else return []
  joined(segments[..segments.size - 1]) + ['/'] + last.percent_encoded(kept_in_links, false)
}

proof fn joined_splits_back(segments: [Segment]) {
  require segments.size > 0

  spec path = joined(segments)
  claim path.size > 0 and path[0] == '/' and every c in path { c is not '?' | '#' }
  claim are_decoded(segments, path[1..].parts('/'))

  before = segments[..segments.size - 1]
  last = segments[segments.size - 1]
  if before.size > 0 {
    joined_splits_back(before)
    prove path[1..] == joined(before)[1..] + ['/'] + last.percent_encoded(kept_in_links, false)
  }
}

proof fn joined_reads_back(segments: [Segment]) {
  require segments.size > 0
  claim if is_request(segments) { reads_as(joined(segments), segments) }

  joined_splits_back(segments)
}
