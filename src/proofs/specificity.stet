// Terms and lemmas for the proof that comparing two shapes step by step compares their requests.

part of specificity

spec fn covers_step_by_step(wide: [Step], narrow: [Step]) -> Bool {
  (if ends_in_rest(wide) {
    narrow.size >= wide.size
  } else {
    narrow.size == wide.size and not ends_in_rest(narrow)
  }) and every at in 0..wide.size { step_covers(wide[at], narrow[at]) }
}

// Two segments that the step admits. They differ unless it's fixed, and span its range if it has
// one.
spec fn sample(step: Step, is_first: Bool) -> List<u8> {
  match step {
    :fixed(segment) => segment
    :param(_, Slot { kind: :int(range), .. }) =>
      signed_decimal(if is_first { range.low } else { range.high })
    :param(_, Slot { kind: :uuid, .. }) => if is_first {
      "00000000-0000-0000-0000-000000000000"
    } else {
      "00000000-0000-0000-0000-000000000001"
    }
    :param(_, _) => if is_first { "x" } else { "y" }
  }
}

// A request that fits the shape. If that ends in a rest, the second has one more segment.
spec fn sample_path(shape: [Step], is_first: Bool) -> List<Segment> {
  segments = shape.map(step => sample(step, is_first))
  if ends_in_rest(shape) and not is_first { segments + ["x"] } else { segments }
}

proof fn sample_path_fits(shape: [Step], is_first: Bool) {
  require is_well_formed(shape)

  spec segments = sample_path(shape, is_first)
  claim is_request(segments) and takes(shape, segments)
  claim every at in 0..shape.size { segments[at] == sample(shape[at], is_first) }
}

proof fn covering_is_including(wide: [Step], narrow: [Step]) {
  require is_well_formed(narrow)
  claim covers_step_by_step(wide, narrow) == includes(wide, narrow)

  if includes(wide, narrow) {
    sample_path_fits(narrow, true)
    sample_path_fits(narrow, false)

    // Only a shape that covers `narrow` step by step takes both of its samples.
    prove takes(wide, sample_path(narrow, true)) and takes(wide, sample_path(narrow, false))
  }
}
