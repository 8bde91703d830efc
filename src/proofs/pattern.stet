// Terms and lemmas for the proof that exactly the good patterns are accepted.

part of pattern

// What a step has to be, wherever it is in a shape.
spec fn is_allowed(step: Step) -> Bool {
  match step {
    :fixed(segment) => is_harmless(segment)
    :param(name, _) => spells_name(name)
  }
}

proof fn brackets_separate_pieces(text: [u8]) {
  decreases text.size
  claim text.count_occurrences("[") == text.parts('[').size - 1

  if text.find('[') is some(at) { brackets_separate_pieces(text[at + 1..]) }
}

proof fn spelled_can_follow(written: [List<u8>], shape: [Step]) {
  require spells_steps(written, shape), is_well_formed(shape)
  claim can_follow([], written)
}

proof fn first_can_follow(shape: [Step], written: [List<u8>]) {
  require written.size > 0
  claim if can_follow(shape, written) {
    any step: Step { spells_step(written[0], step) and is_allowed(step) }
  }

  claim if can_follow(shape, written) {
    not ends_in_rest(shape)
      and shape.last() is not some(:fixed([]))
      and (shape.size > 0 or written[0].size > 0)
  }
}

proof fn others_can_follow(shape: [Step], written: [List<u8>], step: Step) {
  require written.size > 0, spells_step(written[0], step)
  claim if can_follow(shape, written) { can_follow(shape + [step], written[1..]) }
  claim if can_follow(shape, written) and step is :param(name, _) {
    every other in shape { not other.is_named(name) }
  }

  unfold can_follow(shape, written)
  prove every more: AnyShape {
    if spells_steps(written, more.steps) and is_well_formed(shape + more.steps) {
      more.steps[0] == step and can_follow(shape + [step], written[1..])
    }
  } by {
    spelling_has_one_meaning(written[0], step, more.steps[0])
    others = AnyShape { steps: more.steps[1..] }
    prove shape + [step] + others.steps == shape + more.steps
    prove spells_steps(written[1..], others.steps)
    unfold can_follow(shape + [step], written[1..])
  }
}

proof fn middle_can_follow(
  before: [List<u8>],
  middle: [List<u8>],
  after: [List<u8>],
  shape: [Step],
) {
  require spells_steps(before, shape)
  claim if can_follow([], before + middle + after) { can_follow(shape, middle) }

  unfold can_follow([], before + middle + after)
  prove every whole: AnyShape {
    if spells_steps(before + middle + after, whole.steps) and is_well_formed([] + whole.steps) {
      can_follow(shape, middle)
    }
  } by {
    prove every at in 0..shape.size { shape[at] == whole.steps[at] } by {
      spelling_has_one_meaning(before[at], shape[at], whole.steps[at])
    }

    more = AnyShape { steps: whole.steps[shape.size..shape.size + middle.size] }
    prove shape + more.steps == whole.steps[..shape.size + middle.size]
    prove spells_steps(middle, more.steps)
    prove is_well_formed(shape + more.steps)
    unfold can_follow(shape, middle)
  }
}

proof fn piece_can_follow(pattern: [u8], at: Int, shape: [Step]) {
  spec pieces = pieces_of(pattern)

  require pattern != "/", 0 <= at < pieces.size
  require spells_steps(pieces[..at].flat_map(piece => parts_of(piece)), shape)

  claim if is_pattern(pattern) { can_follow(shape, parts_of(pieces[at])) }

  before = pieces[..at].flat_map(piece => parts_of(piece))
  after = pieces[at + 1..].flat_map(piece => parts_of(piece))
  middle_can_follow(before, parts_of(pieces[at]), after, shape)
}

proof fn when_a_segment_can_follow(written: [List<u8>], shape: [Step]) {
  require spells_steps(written, shape), is_well_formed(shape)

  spec is_ended = ends_in_rest(shape) or shape.last() is some(:fixed([]))
  claim can_follow([], written + ["x"]) == not is_ended

  if not is_ended {
    step = Step.fixed(['x'])
    spelled_can_follow(written + ["x"], shape + [step])
  }
}

proof fn pieces_join(prefix: [u8], pattern: [u8]) {
  require is_laid_out(prefix), pieces_of(prefix).size == 1, is_laid_out(pattern)

  spec pieces = pieces_of(pattern)
  claim pieces_of(prefix) == [prefix]
  claim (prefix + pattern).trim_end_chars("]") == prefix + pattern.trim_end_chars("]")
  claim pieces_of(prefix + pattern) == [prefix + pieces[0]] + pieces[1..]
}

proof fn texts_join(prefix: [u8], pattern: [u8]) {
  require is_laid_out(prefix), pieces_of(prefix).size == 1, is_laid_out(pattern)
  require prefix != "/", pattern != "/"
  claim is_joined(prefix + pattern, prefix, pattern)

  pieces_join(prefix, pattern)
  pieces = pieces_of(pattern)
  first = pieces[0]
  prove parts_of(prefix + first) == parts_of(prefix) + parts_of(first)

  prove written_steps(prefix, 0) == parts_of(prefix)
  prove every endings in 0..pieces.size {
    written_steps(prefix + pattern, endings) == parts_of(prefix) + written_steps(pattern, endings)
  } by {
    prove pieces.first_items(endings + 1) == [first] + pieces[1..endings + 1]
    prove pieces_of(prefix + pattern).first_items(endings + 1)
      == [prefix + first] + pieces[1..endings + 1]
  }
}
