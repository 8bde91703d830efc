// Turns a request's path into decoded segments, and segments back into a path.

// One segment of a path, with its escapes decoded.
pub type Segment = List<u8>

// Why a path is refused before any route is tried.
pub table BadPath  | reason: Str {
  // An empty path, a `*` or a whole URL.
  no_leading_slash | "it doesn't begin with a slash"
  bad_escape       | "a % isn't followed by two hex digits"
  // Proxies merge doubled slashes, and a browser reads a link such as //a as naming a host.
  doubled_slash    | "it has an empty segment before its end"
  // Browsers and proxies resolve these, even when they're escaped, and so would see another path.
  dot_segment      | "it has a segment that is . or .."
  // C would take it for the end of the value.
  zero_byte        | "it has a zero byte"
  // A lax decoder further on could read an overlong form as a slash or a dot.
  not_utf8         | "it isn't UTF-8"
}

const query_or_fragment = ascii_set("?#")

spec fn are_decoded(segments: [Segment], parts: [List<u8>]) -> Bool {
  segments.size == parts.size
    and every at in 0..parts.size { parts[at].percent_decoded(false) == some(segments[at]) }
}

spec fn is_harmless(segment: [u8]) -> Bool {
  segment != "." and segment != ".." and not segment.has(0) and is_utf8(segment)
}

// Returns the segments of a request's path, and ignores any query or fragment. The root has no
// segments, and a trailing slash gives an empty one.
pub fn decode(target: [u8]) -> List<Segment> fails BadPath {
  // Each segment is what's written between two real slashes, decoded.
  spec end = target.find_in_or_end(query_or_fragment)
  claim if succeeds {
    if end <= 1 { result.is_empty() } else { are_decoded(result, target[1..end].parts('/')) }
  }

  claim if succeeds {
    every segment in result { is_harmless(segment) }
  }

  path = target[..target.find_in_or_end(query_or_fragment)]
  written = path.strip_prefix("/") else fail BadPath.no_leading_slash
  var segments = List<Segment>()
  if written.is_empty() { return segments }

  // The split comes before the decoding, so that an escaped slash stays inside its segment.
  for part in written.split('/') {
    invariant _rest.remaining() == written.parts('/')[segments.size..]

    if segments.last() is some(previous) and previous.is_empty() { fail BadPath.doubled_slash }
    segments.push(decode_segment(part))
  }

  segments
}

pub fn decode_segment(written: [u8]) -> Segment fails BadPath {
  claim if succeeds {
    written.percent_decoded(false) == some(result) and is_harmless(result)
  }

  segment = written.percent_decode() else fail BadPath.bad_escape
  if segment == "." or segment == ".." { fail BadPath.dot_segment }
  if segment.has(0) { fail BadPath.zero_byte }
  if segment.utf8() is none { fail BadPath.not_utf8 }
  segment
}

// Writes segments as a path, in which all but letters, digits and `- . _ ~` is escaped.
pub fn encode(segments: [Segment]) -> Text {
  if segments.is_empty() { return "/" }
  var path = ""
  for segment in segments {
    path.push('/')
    path.add(segment.percent_encode())
  }

  path
}
