// Terms and lemmas for the proof that exactly the good patterns are accepted.

part of pattern

// What a step has to be, wherever it is in a shape.
spec fn is_allowed(step: Step) -> Bool {
  match step {
    :fixed(segment) => is_harmless(segment)
    :param(name, _) => spells_name(name)
  }
}

proof fn brackets_separate_sections(text: [u8]) {
  decreases text.size
  claim text.count_occurrences("[") == text.parts('[').size - 1

  if text.find('[') is some(at) { brackets_separate_sections(text[at + 1..]) }
}

proof fn spelled_can_follow(written: [List<u8>], shape: [Step]) {
  require spells_steps(written, shape), is_well_formed(shape)
  claim can_follow([], written)
}

proof fn first_can_follow(shape: [Step], written: [List<u8>]) {
  require written.size > 0
  claim if can_follow(shape, written) {
    any step: Step { spells_step(written[0], step) and is_allowed(step) }
  }

  claim if can_follow(shape, written) {
    not ends_in_rest(shape)
      and shape.last() is not some(:fixed([]))
      and (shape.size > 0 or written[0].size > 0)
  }
}

proof fn others_can_follow(shape: [Step], written: [List<u8>], step: Step) {
  require written.size > 0, spells_step(written[0], step)
  claim if can_follow(shape, written) { can_follow(shape + [step], written[1..]) }
  claim if can_follow(shape, written) and step is :param(name, _) {
    every other in shape { not other.is_named(name) }
  }

  unfold can_follow(shape, written)
  prove every more: AnyShape {
    if spells_steps(written, more.steps) and is_well_formed(shape + more.steps) {
      more.steps[0] == step and can_follow(shape + [step], written[1..])
    }
  } by {
    spelling_has_one_meaning(written[0], step, more.steps[0])
    others = AnyShape { steps: more.steps[1..] }
    prove shape + [step] + others.steps == shape + more.steps
    prove spells_steps(written[1..], others.steps)
    unfold can_follow(shape + [step], written[1..])
  }
}

proof fn middle_can_follow(
  before: [List<u8>],
  middle: [List<u8>],
  after: [List<u8>],
  shape: [Step],
) {
  require spells_steps(before, shape)
  claim if can_follow([], before + middle + after) { can_follow(shape, middle) }

  unfold can_follow([], before + middle + after)
  prove every whole: AnyShape {
    if spells_steps(before + middle + after, whole.steps) and is_well_formed([] + whole.steps) {
      can_follow(shape, middle)
    }
  } by {
    prove every at in 0..shape.size { shape[at] == whole.steps[at] } by {
      spelling_has_one_meaning(before[at], shape[at], whole.steps[at])
    }

    more = AnyShape { steps: whole.steps[shape.size..shape.size + middle.size] }
    prove shape + more.steps == whole.steps[..shape.size + middle.size]
    prove spells_steps(middle, more.steps)
    prove is_well_formed(shape + more.steps)
    unfold can_follow(shape, middle)
  }
}

proof fn section_can_follow(pattern: [u8], at: Int, shape: [Step]) {
  spec sections = sections_of(pattern)

  require pattern != "/", 0 <= at < sections.size
  require spells_steps(sections[..at].flat_map(section => written_steps_in(section)), shape)

  claim if is_pattern(pattern) { can_follow(shape, written_steps_in(sections[at])) }

  before = sections[..at].flat_map(section => written_steps_in(section))
  after = sections[at + 1..].flat_map(section => written_steps_in(section))
  middle_can_follow(before, written_steps_in(sections[at]), after, shape)
}

proof fn when_a_segment_can_follow(written: [List<u8>], shape: [Step]) {
  require spells_steps(written, shape), is_well_formed(shape)

  spec is_ended = ends_in_rest(shape) or shape.last() is some(:fixed([]))
  claim can_follow([], written + ["x"]) == not is_ended

  if not is_ended {
    step = Step.fixed(['x'])
    spelled_can_follow(written + ["x"], shape + [step])
  }
}

proof fn sections_join(prefix: [u8], pattern: [u8]) {
  require is_laid_out(prefix), sections_of(prefix).size == 1, is_laid_out(pattern)

  spec sections = sections_of(pattern)
  claim sections_of(prefix) == [prefix]
  claim (prefix + pattern).trim_end_chars("]") == prefix + pattern.trim_end_chars("]")
  claim sections_of(prefix + pattern) == [prefix + sections[0]] + sections[1..]
}

proof fn texts_join(prefix: [u8], pattern: [u8]) {
  require is_laid_out(prefix), sections_of(prefix).size == 1, is_laid_out(pattern)
  require prefix != "/", pattern != "/"
  claim is_joined(prefix + pattern, prefix, pattern)

  sections_join(prefix, pattern)
  sections = sections_of(pattern)
  first = sections[0]
  prove written_steps_in(prefix + first) == written_steps_in(prefix) + written_steps_in(first)

  prove written_steps(prefix, 0) == written_steps_in(prefix)
  prove every endings in 0..sections.size {
    written_steps(prefix + pattern, endings)
      == written_steps_in(prefix) + written_steps(pattern, endings)
  } by {
    prove sections.first_items(endings + 1) == [first] + sections[1..endings + 1]
    prove sections_of(prefix + pattern).first_items(endings + 1)
      == [prefix + first] + sections[1..endings + 1]
  }
}
