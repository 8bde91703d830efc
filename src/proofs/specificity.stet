// Terms and lemmas for the proof that comparing two shapes step by step compares their requests.

part of specificity

spec fn covers_step_by_step(wide: [Step], narrow: [Step]) -> Bool {
  (if ends_in_rest(wide) {
    narrow.size >= wide.size
  } else {
    narrow.size == wide.size and not ends_in_rest(narrow)
  }) and every at in 0..wide.size { step_includes(wide[at], narrow[at]) }
}

spec fn step_includes(wide: Step, narrow: Step) -> Bool {
  match (wide, narrow) {
    (_, :fixed(segment)) => wide.admits(segment)
    (:fixed(_), :param(_, _)) => false
    (:param(_, outer), :param(_, inner)) => slots.includes(outer, inner)
  }
}

// One of two segments that the step admits. They differ unless it's fixed.
spec fn sample(step: Step, is_first: Bool) -> List<u8> {
  match step {
    :fixed(segment) => segment
    :param(_, slot) => slots.sample(slot, is_first)
  }
}

spec fn sample_path(shape: [Step]) -> List<Segment> { shape.map(step => sample(step, true)) }

proof fn sample_path_fits(shape: [Step]) {
  require is_well_formed(shape)

  spec segments = sample_path(shape)
  claim is_request(segments) and takes(shape, segments)
  claim if ends_in_rest(shape) {
    is_request(segments + ["x"]) and takes(shape, segments + ["x"])
  }
}

// A parameter's segment can be swapped for another that it takes, so the wider shape takes that
// too.
proof fn included_segment(wide: [Step], narrow: [Step], at: Int, segment: [u8]) {
  require is_well_formed(narrow), includes(wide, narrow), 0 <= at < min(wide.size, narrow.size)
  require is_ordinary(segment), narrow[at].admits(segment)
  claim wide[at].admits(segment)

  sample_path_fits(narrow)
  path = AnyPath { segments: sample_path(narrow).with_item_at(at, segment) }
  prove is_request(path.segments) and takes(narrow, path.segments)
  unfold includes(wide, narrow)
  prove takes(wide, path.segments)
}

proof fn including_is_covering(wide: [Step], narrow: [Step]) {
  require is_well_formed(narrow), includes(wide, narrow)
  claim covers_step_by_step(wide, narrow)

  sample_path_fits(narrow)
  path = AnyPath { segments: sample_path(narrow) }
  longer = AnyPath { segments: sample_path(narrow) + ["x"] }
  unfold includes(wide, narrow)
  prove takes(wide, path.segments)
  prove if ends_in_rest(narrow) { takes(wide, longer.segments) }
  prove every at in 0..wide.size { step_includes(wide[at], narrow[at]) } by {
    if narrow[at] is :param(_, slot) {
      slots.samples_differ(slot)
      included_segment(wide, narrow, at, slots.sample(slot, false))
      prove every segment: AnySegment {
        if is_ordinary(segment.bytes) and slot.admits(segment.bytes) {
          wide[at].admits(segment.bytes)
        }
      } by {
        included_segment(wide, narrow, at, segment.bytes)
      }

      if wide[at] is :param(_, outer) { unfold slots.includes(outer, slot) }
    }
  }
}

proof fn covering_is_including(wide: [Step], narrow: [Step]) {
  require covers_step_by_step(wide, narrow)
  claim includes(wide, narrow)

  unfold includes(wide, narrow)
  prove every path: AnyPath {
    if is_request(path.segments) and takes(narrow, path.segments) { takes(wide, path.segments) }
  } by {
    prove every at in 0..wide.size { wide[at].admits(path.segments[at]) } by {
      segment = AnySegment { bytes: path.segments[at] }
      prove is_harmless(segment.bytes) and narrow[at].admits(segment.bytes)
      prove step_includes(wide[at], narrow[at])
    }
  }
}
