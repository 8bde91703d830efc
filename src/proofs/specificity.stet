// Terms and lemmas for the proof that comparing two shapes step by step compares their requests.

part of specificity

spec fn covers_step_by_step(wide: [Step], narrow: [Step]) -> Bool {
  (if ends_in_rest(wide) {
    narrow.size >= wide.size
  } else {
    narrow.size == wide.size and not ends_in_rest(narrow)
  }) and every at in 0..wide.size { step_includes(wide[at], narrow[at]) }
}

spec fn step_includes(wide: Step, narrow: Step) -> Bool {
  match (wide, narrow) {
    (_, :fixed(segment)) => wide.admits(segment)
    (:fixed(_), :param(_, _)) => false
    (:param(_, outer), :param(_, inner)) => slot_specificity.includes(outer, inner)
  }
}

// A segment that the step admits.
spec fn sample(step: Step) -> List<u8> {
  match step {
    :fixed(segment) => segment
    :param(_, slot) => slot_specificity.sample(slot, true)
  }
}

spec fn sample_path(shape: [Step]) -> List<Segment> { shape.map(step => sample(step)) }

// A segment can be swapped for any other that its step takes, so the wider shape takes that too.
proof fn included_segment(wide: [Step], narrow: [Step], at: Int, segment: [u8]) {
  require is_well_formed(narrow), includes(wide, narrow), 0 <= at < min(wide.size, narrow.size)
  require is_ordinary(segment), narrow[at].admits(segment)
  claim wide[at].admits(segment)

  path = AnyPath { segments: sample_path(narrow).with_item_at(at, segment) }
  prove is_request(path.segments) and takes(narrow, path.segments)
}

proof fn including_is_covering(wide: [Step], narrow: [Step]) {
  require is_well_formed(narrow), includes(wide, narrow)
  claim covers_step_by_step(wide, narrow)

  path = AnyPath { segments: sample_path(narrow) }
  longer = AnyPath { segments: sample_path(narrow) + ["x"] }
  prove takes(wide, path.segments)
  prove if ends_in_rest(narrow) { takes(wide, longer.segments) }
  prove every at in 0..wide.size { step_includes(wide[at], narrow[at]) } by {
    if narrow[at] is :param(_, slot) {
      slot_specificity.samples_differ(slot)
      prove every segment: AnySegment {
        if is_ordinary(segment.bytes) and slot.admits(segment.bytes) {
          wide[at].admits(segment.bytes)
        }
      } by {
        included_segment(wide, narrow, at, segment.bytes)
      }

      if wide[at] is :param(_, outer) { unfold slot_specificity.includes(outer, slot) }
    }
  }
}

proof fn covering_is_including(wide: [Step], narrow: [Step]) {
  require covers_step_by_step(wide, narrow)
  claim includes(wide, narrow)
}

spec fn overlaps_step_by_step(a: [Step], b: [Step]) -> Bool {
  (a.size >= b.size or ends_in_rest(a))
    and (b.size >= a.size or ends_in_rest(b))
    and every at in 0..min(a.size, b.size) { steps_share(a[at], b[at]) }
}

spec fn steps_share(a: Step, b: Step) -> Bool {
  match (a, b) {
    (:fixed(segment), _) => b.admits(segment)
    (_, :fixed(segment)) => a.admits(segment)
    (:param(_, first), :param(_, second)) => slot_specificity.share_a_segment(first, second)
  }
}

// Whether the segment can be at this place in a request for both shapes.
spec fn suits_both(a: [Step], b: [Step], at: Int, segment: [u8]) -> Bool {
  at >= 0
    and (at >= a.size or a[at].admits(segment))
    and (at >= b.size or b[at].admits(segment))
    and is_harmless(segment)
    and (segment.size > 0 or 0 < at and at == max(a.size, b.size) - 1)
}

spec fn begins_both(a: [Step], b: [Step], segments: [Segment], size: Int) -> Bool {
  segments.size == size and every at in 0..size { suits_both(a, b, at, segments[at]) }
}

proof fn segment_suits_both(a: [Step], b: [Step], at: Int) {
  require is_well_formed(a),
    is_well_formed(b),
    overlaps_step_by_step(a, b),
    0 <= at < max(a.size, b.size)
  claim any segment: AnySegment { suits_both(a, b, at, segment.bytes) }

  if at < min(a.size, b.size) and (a[at], b[at]) is (:param(_, first), :param(_, second)) {
    slot_specificity.shared_can_be_ordinary(first, second)
  } else {
    step = if at >= b.size or at < a.size and a[at] is :fixed(_) { a[at] } else { b[at] }
    segment = AnySegment { bytes: sample(step) }
    prove suits_both(a, b, at, segment.bytes)
  }
}

proof fn path_begins_both(a: [Step], b: [Step], size: Int) {
  require is_well_formed(a),
    is_well_formed(b),
    overlaps_step_by_step(a, b),
    0 <= size <= max(a.size, b.size)
  decreases size
  claim any path: AnyPath { begins_both(a, b, path.segments, size) }

  if size == 0 {
    path = AnyPath { segments: [] }
    prove begins_both(a, b, path.segments, size)
  } else {
    path_begins_both(a, b, size - 1)
    segment_suits_both(a, b, size - 1)
    prove every shorter: AnyPath, segment: AnySegment {
      if begins_both(a, b, shorter.segments, size - 1)
          and suits_both(a, b, size - 1, segment.bytes) {
        any path: AnyPath { begins_both(a, b, path.segments, size) }
      }
    } by {
      longer = AnyPath { segments: shorter.segments + [segment.bytes] }
      prove begins_both(a, b, longer.segments, size)
    }
  }
}

proof fn overlapping_is_sharing(a: [Step], b: [Step]) {
  require is_well_formed(a), is_well_formed(b), overlaps_step_by_step(a, b)
  claim share_a_path(a, b)

  path_begins_both(a, b, max(a.size, b.size))
}
