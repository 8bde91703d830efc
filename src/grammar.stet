// Says what a pattern means, for the claims. It's never run, and calls none of the parser's code.

import ./shape { Step, is_well_formed }
import ./slots { Kind, spelled_number }

// A pattern's sections are what's required and then each optional ending, without their brackets.
pub spec fn sections_of(pattern: [u8]) -> List<List<u8>> { pattern.trim_end_chars("]").parts('[') }

// What's written after each slash of a section.
pub spec fn written_steps_in(section: [u8]) -> List<List<u8>> { section.parts('/')[1..] }

// The pattern's segments as they're written, if only so many of its endings are chosen.
pub spec fn written_steps(pattern: [u8], endings: Int) -> List<List<u8>> {
  if pattern == "/" {
    []
  } else {
    sections_of(pattern).first_items(endings + 1).flat_map(section => written_steps_in(section))
  }
}

pub spec data AnyShape { steps: List<Step> }

// Whether the pattern has to be accepted.
pub spec fn is_pattern(pattern: [u8]) -> Bool {
  not has_raw_blank(pattern)
    and is_laid_out(pattern)
    and can_follow([], written_steps(pattern, sections_of(pattern).size - 1))
}

// Whether it has a space or an ASCII control character that should have been escaped. A zero byte
// isn't one of those, since it spells no step even when it's escaped.
spec fn has_raw_blank(pattern: [u8]) -> Bool {
  any c in pattern { c is 1..=32 | 127 }
}

// Whether each ending is closed, and each section begins with a slash. Before an ending, the root
// is written as nothing.
pub spec fn is_laid_out(pattern: [u8]) -> Bool {
  sections = sections_of(pattern)
  pattern.size - pattern.trim_end_chars("]").size == sections.size - 1
    and every at, section in sections {
      section.starts_with("/") or section.size == 0 and at == 0 and sections.size > 1
    }
}

// Whether the written segments spell steps that can come after the shape.
pub spec fn can_follow(shape: [Step], written: [List<u8>]) -> Bool {
  opaque
  any more: AnyShape {
    spells_steps(written, more.steps) and is_well_formed(shape + more.steps)
  }
}

// Whether it's a pattern with no optional ending, after which another segment could come.
pub spec fn is_prefix(prefix: [u8]) -> Bool {
  is_pattern(prefix)
    and sections_of(prefix).size == 1
    and can_follow([], written_steps(prefix, 0) + ["x"])
}

// Whether `joined` has the pattern's endings, and the prefix's segments before each choice of them.
pub spec fn is_joined(joined: [u8], prefix: [u8], pattern: [u8]) -> Bool {
  opaque
  is_laid_out(joined)
    and sections_of(joined).size == sections_of(pattern).size
    and every endings in 0..sections_of(pattern).size {
      written_steps(joined, endings) == written_steps(prefix, 0) + written_steps(pattern, endings)
    }
}

// Whether there's a shape for each place where the pattern may end, from the shortest.
pub spec fn spells_shapes(pattern: [u8], shapes: [List<Step>]) -> Bool {
  shapes.size == sections_of(pattern).size
    and every endings, shape in shapes { spells_steps(written_steps(pattern, endings), shape) }
}

pub spec fn spells_steps(written: [List<u8>], shape: [Step]) -> Bool {
  written.size == shape.size and every at, step in shape { spells_step(written[at], step) }
}

// What may be beside a parameter is in Slot's own claim, so other text spells no step.
pub spec fn spells_step(written: [u8], step: Step) -> Bool {
  opaque
  match step {
    :fixed(segment) => spells_fixed(written, segment)
    :param(name, slot) => written.cut('{') is (before, some(opened))
      and opened.cut('}') is (param, some(after))
      and spells_fixed(before, slot.before())
      and spells_param(param, name, slot.kind)
      and spells_fixed(after, slot.after())
  }
}

pub spec fn spells_fixed(written: [u8], fixed: [u8]) -> Bool {
  written.percent_decoded(false) == some(fixed)
    and every c in written { c is not '{' | '}' | '[' | ']' | '?' | '#' }
}

pub proof fn spelling_has_one_meaning(written: [u8], a: Step, b: Step) {
  claim if spells_step(written, a) and spells_step(written, b) { a == b }

  unfold spells_step(written, a)
  unfold spells_step(written, b)
}

pub spec fn spells_param(written: [u8], name: [u8], kind: Kind) -> Bool {
  (before, after) = written.cut(':')
  before == name and spells_kind(after else "text", kind)
}

pub spec fn spells_kind(written: [u8], kind: Kind) -> Bool {
  match kind {
    :text => written == "text"
    :uuid => written == "uuid"
    :rest => written == "rest"
    :int(range) =>
      spells_range(if written == "int" { ".." } else { written }, range.low, range.high)
  }
}

pub spec fn spells_range(written: [u8], low: Int, high: Int) -> Bool {
  any dots in 0..written.size - 1 {
    written[dots..dots + 2] == ".."
      and spells_bound(written[..dots], low, Int.min_value())
      and spells_bound(written[dots + 2..], high, Int.max_value())
  }
}

spec fn spells_bound(written: [u8], bound: Int, if_left_out: Int) -> Bool {
  if written.size == 0 { bound == if_left_out } else { spelled_number(written) == some(bound) }
}
