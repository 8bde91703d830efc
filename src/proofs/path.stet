// Terms and lemmas for the proof that a path that was written reads back.

part of path

spec fn joined(segments: [Segment]) -> List<u8> {
  last = segments.last() else return []
  joined(segments[..segments.size - 1]) + ['/'] + last.percent_encoded(kept_in_links, false)
}

proof fn joined_splits_back(segments: [Segment]) {
  require segments.size > 0

  spec path = joined(segments)
  claim path.size > 0 and path[0] == '/' and every c in path { c is not '?' | '#' }
  claim are_decoded(segments, path[1..].parts('/'))

  before = segments[..segments.size - 1]
  last = segments[segments.size - 1]
  if before.size > 0 {
    joined_splits_back(before)
    prove path[1..] == joined(before)[1..] + ['/'] + last.percent_encoded(kept_in_links, false)
  }
}

proof fn joined_reads_back(segments: [Segment]) {
  require segments.size > 0
  claim if is_request(segments) { reads_as(joined(segments), segments) }

  joined_splits_back(segments)
}
