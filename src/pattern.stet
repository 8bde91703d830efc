// Reads a pattern such as /users/{id:int}/posts[/{slug}].

part proofs/pattern

import ./grammar {
  AnyShape, can_follow, is_joined, is_laid_out, is_pattern, is_prefix, sections_of,
  spelling_has_one_meaning, spells_kind, spells_param, spells_range, spells_shapes, spells_step,
  spells_steps, written_steps, written_steps_in,
}
import ./path { BadPath, is_harmless }
import ./shape { Step, are_nested, ends_in_rest, has_param, is_open, is_well_formed, spells_name }
import ./slots { Kind, Range, Slot, can_share_a_segment, can_surround, number_in }

// Why a pattern is refused.
pub type BadPattern =
  // No request could have this path.
  | bad_path(BadPath)
  // A brace, a bracket, ? or # is in fixed text, or inside a parameter's braces.
  | stray_mark
  | bad_name
  | repeated_name
  | unknown_type
  | bad_range
  | rest_not_last
  | bad_ending
  | bad_prefix
  // They're in one segment.
  | two_params
  | text_beside_rest
  | digit_beside_param
  // Decoded by itself, it has a slash or a zero byte, or isn't UTF-8.
  | bad_text_beside_param
  // A space or an ASCII control character isn't escaped. A zero byte has its own reasons.
  | raw_blank

const marks = ascii_set(`{}[]?#`)

// A stray one can't be seen, and as fixed text it would keep every request from its route.
const blanks = ascii_set_where(c => c != 0 and c is not '!'..='~')

// Returns the shape with no optional ending, and then a longer one for each ending.
pub fn parse(pattern: Str) -> List<List<Step>> fails BadPattern {
  claim succeeds == is_pattern(pattern)
  claim if succeeds { not result.is_empty() and spells_shapes(pattern, result) }
  claim if succeeds {
    are_nested(result) and every shape in result { is_well_formed(shape) }
  }

  // This comes first, or one after the last ] would be reported as a bad ending.
  if pattern.find_in(blanks) is not none { fail BadPattern.raw_blank }

  unclosed = pattern.trim_end_chars("]")
  (required, endings) = unclosed.cut('[')
  spec sections = sections_of(pattern)
  prove sections == unclosed.parts('[')
  prove sections[0] == required
  proof brackets_separate_sections(unclosed)
  if unclosed.count("[") != pattern.size - unclosed.size { fail BadPattern.bad_ending }

  // The root has no steps. It's written as / when it's alone, and as nothing before an ending.
  var shape = List<Step>()
  is_root = required == if endings is none { "/" } else { "" }
  proof if pattern != "/" { section_can_follow(pattern, 0, shape) }
  if not is_root { add_steps(edit shape, required) }

  prove sections.first_items(1) == [required]
  prove spells_steps(written_steps(pattern, 0), shape)

  proof spelled_can_follow(written_steps(pattern, 0), shape)
  var shapes: List<List<Step>> = [shape]
  for ending in (endings else return shapes).split('[') {
    invariant is_well_formed(shape) and every done in shapes { is_well_formed(done) }
    invariant are_nested(shapes) and every done in shapes { done.is_prefix_of(shape) }
    invariant 0 < shapes.size <= sections.size and _rest.remaining() == sections[shapes.size..]
    invariant spells_steps(written_steps(pattern, shapes.size - 1), shape)
    invariant every at in 1..shapes.size { sections[at].starts_with("/") }
    invariant every at, done in shapes { spells_steps(written_steps(pattern, at), done) }

    proof section_can_follow(pattern, shapes.size, shape)
    prove sections.first_items(shapes.size + 1) == sections.first_items(shapes.size) + [ending]
    prove written_steps(pattern, shapes.size)
      == written_steps(pattern, shapes.size - 1) + written_steps_in(ending)
    if not ending.starts_with("/") { fail BadPattern.bad_ending }
    add_steps(edit shape, ending)
    shapes.push(shape)
  }

  proof spelled_can_follow(written_steps(pattern, sections.size - 1), shape)
  shapes
}

// Fails unless more segments could follow the pattern.
pub fn check_prefix(prefix: Str) fails BadPattern {
  claim succeeds == is_prefix(prefix)

  [shape] = parse(prefix) else fail BadPattern.bad_prefix
  proof when_a_segment_can_follow(written_steps(prefix, 0), shape)
  if is_open(shape) or has_trailing_slash(shape) { fail BadPattern.bad_prefix }
}

// Puts a pattern under a prefix. The root adds no segment, on either side.
pub fn join(prefix: Str, pattern: Str) -> Text {
  claim if is_prefix(prefix) and is_pattern(pattern) { is_joined(result, prefix, pattern) } by {
    if prefix != "/" and pattern != "/" { texts_join(prefix, pattern) }
  }

  if prefix == "/" { pattern } else if pattern == "/" { prefix } else { prefix + pattern }
}

fn has_trailing_slash(shape: [Step]) -> Bool { shape.last() is some(:fixed([])) }

// Adds a step for each segment of `written`, which begins with a slash.
fn add_steps(edit shape: List<Step>, written: Str) fails BadPattern {
  proved require is_well_formed(shape)
  claim if succeeds { is_well_formed(shape) and written.starts_with("/") }
  claim if written.starts_with("/") and can_follow(old shape, written_steps_in(written)) {
    succeeds
  }

  claim if succeeds {
    (old shape).is_prefix_of(shape)
      and spells_steps(written_steps_in(written), shape[(old shape).size..])
  }

  segments = written.strip_prefix("/") else fail BadPattern.bad_path(:no_leading_slash)

  prove written_steps_in(written) == segments.parts('/')

  // A trailing slash after the root's own slash would make //.
  if shape.is_empty() and segments.is_empty() { fail BadPattern.bad_path(:doubled_slash) }

  for segment in segments.split('/') {
    spec done = shape.size - (old shape).size

    // The new steps spell the segments that are done.
    invariant (old shape).is_prefix_of(shape)
      and done <= written_steps_in(written).size
      and spells_steps(written_steps_in(written)[..done], shape[(old shape).size..])

    invariant _rest.remaining() == written_steps_in(written)[done..]
    invariant if can_follow(old shape, written_steps_in(written)) {
      can_follow(shape, written_steps_in(written)[done..])
    }

    // An empty first segment always has another after it, which is refused.
    invariant is_well_formed(shape) or shape is [:fixed([])] and _rest.remaining().size > 0

    proof first_can_follow(shape, written_steps_in(written)[done..])
    if is_open(shape) { fail BadPattern.rest_not_last }
    if has_trailing_slash(shape) { fail BadPattern.bad_path(:doubled_slash) }
    step = parse_step(segment)
    proof others_can_follow(shape, written_steps_in(written)[done..], step)
    if step is :param(name, _) and has_param(shape, name) { fail BadPattern.repeated_name }
    shape.push(step)
  }
}

fn parse_step(written: Str) -> Step fails BadPattern {
  claim if succeeds { spells_step(written, result) }
  claim every step: Step {
    if spells_step(written, step) and is_allowed(step) { succeeds }
  }

  claim if succeeds and result is :fixed(segment) { is_harmless(segment) }
  claim if succeeds and result is :param(name, _) { spells_name(name) }

  if not has_mark(written) {
    return :fixed(path.decode_segment(written) catch problem { fail BadPattern.bad_path(problem) })
  }

  (before, some(opened)) = written.cut('{') else fail BadPattern.stray_mark
  (param, some(after)) = opened.cut('}') else fail BadPattern.stray_mark
  if has_mark(before) or has_mark(param) { fail BadPattern.stray_mark }
  if has_mark(after) {
    is_second = after.cut('{').1 is some(second) and second.has('}')
    fail if is_second { BadPattern.two_params } else { BadPattern.stray_mark }
  }

  (name, kind) = parse_param(param)
  :param(name, slot_between(decode_beside(before), kind, decode_beside(after)))
}

fn has_mark(written: [u8]) -> Bool { written.find_in(marks) is not none }

// Decodes the fixed text on one side of a parameter. Unlike a segment, it may be just dots.
fn decode_beside(written: [u8]) -> List<u8> fails BadPattern {
  claim if succeeds { written.percent_decoded(false) == some(result) }
  claim succeeds == (written.percent_decoded(false) is some(fixed) and can_share_a_segment(fixed))

  if written.is_empty() { return [] }
  fixed = written.percent_decode() else fail BadPattern.bad_path(:bad_escape)
  if fixed.has('/') or fixed.has(0) or fixed.utf8() is none {
    fail BadPattern.bad_text_beside_param
  }

  fixed
}

fn slot_between(take before: List<u8>, kind: Kind, take after: List<u8>) -> Slot fails BadPattern {
  proved require can_share_a_segment(before), can_share_a_segment(after)
  claim succeeds == can_surround(before, kind, after)
  claim if succeeds {
    result.before() == before and result.kind == kind and result.after() == after
  }

  if kind is :rest and before.size + after.size > 0 { fail BadPattern.text_beside_rest }
  if before.last() is some('0'..='9') or after.first() is some('0'..='9') {
    fail BadPattern.digit_beside_param
  }

  Slot(before, kind, after)
}

fn parse_param(written: Str) -> (Str, Kind) fails BadPattern {
  claim every name: Text, kind: Kind {
    if spells_param(written, name, kind) and spells_name(name) { succeeds }
  }

  claim (fails :bad_name) == not spells_name(written.cut(':').0)
  claim if succeeds { spells_param(written, result.0, result.1) }

  (name, kind) = written.cut(':')
  is_name = name.bytes.all(byte => byte.is_letter() or byte.is_digit() or byte == '_')
  if name.is_empty() or not is_name { fail BadPattern.bad_name }
  (name, parse_kind(kind else "text"))
}

fn parse_kind(written: Str) -> Kind fails BadPattern {
  claim if succeeds { spells_kind(written, result) }
  claim every kind: Kind {
    if spells_kind(written, kind) { succeeds }
  }

  match written {
    "text" => :text
    "uuid" => :uuid
    "rest" => :rest
    "int" => :int(Range { low: Int.min_value(), high: Int.max_value() })
    else => :int(parse_range(written))
  }
}

// Reads a range such as 1..12, from which either end may be left out.
fn parse_range(written: Str) -> Range fails BadPattern {
  claim if succeeds { spells_range(written, result.low, result.high) }
  claim every range: Range {
    if spells_range(written, range.low, range.high) { succeeds }
  }

  (first, some(last)) = written.cut_text("..") else fail BadPattern.unknown_type
  low = if first.is_empty() { Int.min_value() } else { parse_bound(first) }
  high = if last.is_empty() { Int.max_value() } else { parse_bound(last) }
  if low >= high { fail BadPattern.bad_range }
  Range { low, high }
}

fn parse_bound(written: Str) -> Int fails BadPattern {
  number_in(written) else fail BadPattern.bad_range
}
