// Turns a request's path into decoded segments, and segments back into a path.

part proofs/path

// One segment of a path, with its escapes decoded.
pub type Segment = List<u8>

// Why a path is refused before any route is tried.
pub type BadPath =
  // An empty path, a `*` or a whole URL.
  | no_leading_slash
  | bad_escape
  // Proxies merge doubled slashes, and a browser reads a link such as //a as naming a host.
  | doubled_slash
  // Browsers and proxies resolve these, even when they're escaped, and so would see another path.
  // Behind an escaped slash, they would lead a handler out of its folder.
  | dot_segment
  // C would take it for the end of the value.
  | zero_byte
  // A lax decoder further on could read an overlong form as a slash or a dot.
  | not_utf8

const query_or_fragment = ascii_set("?#")

// What's written between the real slashes of a request's path. The root has nothing there.
spec fn written_segments(target: [u8]) -> List<List<u8>> {
  end = target.find_where(c => c is '?' | '#') else target.size
  if end <= 1 { [] } else { target[1..end].parts('/') }
}

spec fn are_decoded(segments: [Segment], written: [List<u8>]) -> Bool {
  segments.size == written.size
    and every at in 0..written.size { written[at].percent_decoded(false) == some(segments[at]) }
}

// Whether it has . or .. as a whole piece, between its slashes or its ends.
pub spec fn has_dot_piece(segment: [u8]) -> Bool {
  any piece in segment.parts('/') { piece == "." or piece == ".." }
}

pub spec fn is_harmless(segment: [u8]) -> Bool {
  not has_dot_piece(segment) and not segment.has(0) and is_utf8(segment)
}

// Whether a request can have these segments. Only a trailing slash gives an empty one, and the
// root's own slash isn't a trailing one.
pub spec fn is_request(segments: [Segment]) -> Bool {
  every at in 0..segments.size {
    is_harmless(segments[at]) and (segments[at].size > 0 or 0 < at and at == segments.size - 1)
  }
}

// Whether the target is a good path with these segments. Each is decoded once, after the split.
pub spec fn reads_as(target: [u8], segments: [Segment]) -> Bool {
  target.starts_with("/")
    and are_decoded(segments, written_segments(target))
    and is_request(segments)
}

// Whether the problem is a true reason to refuse the target, which may have several.
pub spec fn has_problem(target: [u8], problem: BadPath) -> Bool {
  written = written_segments(target)
  match problem {
    :no_leading_slash => not target.starts_with("/")
    :doubled_slash => any at in 0..written.size - 1 { written[at].size == 0 }
    else => any segment in written { segment_has_problem(segment, problem) }
  }
}

spec fn segment_has_problem(written: [u8], problem: BadPath) -> Bool {
  segment = written.percent_decoded(false) else return problem == :bad_escape
  match problem {
    :dot_segment => has_dot_piece(segment)
    :zero_byte => segment.has(0)
    :not_utf8 => not is_utf8(segment)
    :no_leading_slash | :bad_escape | :doubled_slash => false
  }
}

// So exactly the paths that have a problem are refused.
pub proof fn good_path_has_no_problem(target: [u8], segments: [Segment], problem: BadPath) {
  claim not (reads_as(target, segments) and has_problem(target, problem))
}

// Returns the segments of a request's path, and ignores any query or fragment. The root has no
// segments, and a trailing slash gives an empty one.
pub fn decode(target: [u8]) -> List<Segment> fails BadPath {
  claim if succeeds { reads_as(target, result) }
  claim if fails problem { has_problem(target, problem) }
  claim every segments: [Segment] {
    if reads_as(target, segments) { succeeds and result == segments }
  }

  path = target[..target.find_in_or_end(query_or_fragment)]
  written = path.strip_prefix("/") else fail BadPath.no_leading_slash
  var segments = List<Segment>()
  if written.is_empty() { return segments }

  prove written_segments(target) == written.parts('/')

  // The split comes before the decoding, so that an escaped slash stays inside its segment.
  for segment in written.split('/') {
    invariant _rest.remaining() == written.parts('/')[segments.size..]
    invariant are_decoded(segments, written.parts('/')[..segments.size])
    invariant every at in 0..segments.size - 1 { segments[at].size > 0 }

    if segments.last() is some(previous) and previous.is_empty() { fail BadPath.doubled_slash }
    segments.push(decode_segment(segment))
  }

  segments
}

pub fn decode_segment(written: [u8]) -> Segment fails BadPath {
  claim if succeeds {
    written.percent_decoded(false) == some(result) and is_harmless(result)
  }

  claim if fails problem { segment_has_problem(written, problem) }

  segment = written.percent_decode() else fail BadPath.bad_escape
  if has_dots(segment) { fail BadPath.dot_segment }
  if segment.has(0) { fail BadPath.zero_byte }
  if segment.utf8() is none { fail BadPath.not_utf8 }
  segment
}

pub fn has_dots(segment: [u8]) -> Bool {
  claim result == has_dot_piece(segment)

  segment.split('/').any(piece => piece == "." or piece == "..")
}

// Segments that are known to have no piece of dots, as a request's are once they're decoded.
pub type Dotless { pub readonly segments: [Segment] }
  claim every segment in @segments { not has_dot_piece(segment) }

pub fn Dotless.new(segments: [Segment]) -> Dotless {
  from segments
  proved require every segment in segments { not has_dot_piece(segment) }

  Dotless { segments }
}

// Whether its first or its last piece is . or .., which takes only a few bytes to tell.
pub fn has_dots_at_an_end(text: [u8]) -> Bool {
  text is ['.'] | ['.', '.'] | ['.', '/', ..] | ['.', '.', '/', ..]
    or text.ends_with("/.")
    or text.ends_with("/..")
}

// The path that a link has for these segments, whether or not a request could have them.
pub spec fn spelling_of(segments: [Segment]) -> List<u8> {
  if segments.size == 0 { "/" } else { joined(segments) }
}

// What a link doesn't escape.
pub const kept_in_links = ascii_set_where(c => c.is_letter() or c.is_digit() or "-._~@:".has(c))

// Writes segments as a path.
pub fn encode(segments: [Segment]) -> Text {
  claim result == spelling_of(segments)
  claim if is_request(segments) { reads_as(result, segments) }

  if segments.is_empty() { return "/" }
  var path = ""
  for segment in segments {
    path.push('/')
    path.add(segment.percent_encode(kept_in_links))
  }

  proof joined_reads_back(segments)
  path
}
