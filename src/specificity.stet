// Compares shapes by the paths that fit them. One is more specific than another if it fits only
// some of the other's paths, and no others.

part proofs/specificity

import ./path { Segment, is_harmless, is_request }
import ./shape { Step, ends_in_rest, is_open, is_well_formed, takes }
import ./slot_specificity { AnySegment, is_ordinary }

// A path of any length, for a claim to range over.
pub spec data AnyPath { segments: List<Segment> }

// Whether every request that fits `narrow` also fits `wide`.
pub spec fn includes(wide: [Step], narrow: [Step]) -> Bool {
  opaque
  every path: AnyPath {
    if is_request(path.segments) and takes(narrow, path.segments) { takes(wide, path.segments) }
  }
}

pub spec fn is_more_specific(narrow: [Step], wide: [Step]) -> Bool {
  includes(wide, narrow) and not includes(narrow, wide)
}

pub spec fn both_take(a: [Step], b: [Step], segments: [Segment]) -> Bool {
  is_request(segments) and takes(a, segments) and takes(b, segments)
}

pub spec fn share_a_path(a: [Step], b: [Step]) -> Bool {
  any path: AnyPath { both_take(a, b, path.segments) }
}

// Whether some request fits both shapes, and neither is more specific than the other.
pub spec fn are_tied(a: [Step], b: [Step]) -> Bool {
  opaque
  share_a_path(a, b) and not is_more_specific(a, b) and not is_more_specific(b, a)
}

// Whether every good path that fits `narrow` also fits `wide`.
pub fn covers(wide: [Step], narrow: [Step]) -> Bool {
  claim if is_well_formed(narrow) { result == includes(wide, narrow) } by {
    if includes(wide, narrow) { including_is_covering(wide, narrow) }
    if result { covering_is_including(wide, narrow) }
  }

  claim result == covers_step_by_step(wide, narrow)

  if narrow.size < wide.size { return false }
  if not is_open(wide) and (narrow.size > wide.size or is_open(narrow)) { return false }
  for at, step in wide {
    if not step_covers(step, narrow[at]) { return false }
  }

  true
}

pub proof fn including_is_transitive(a: [Step], b: [Step], c: [Step]) {
  claim if includes(a, b) and includes(b, c) { includes(a, c) }
}

fn step_covers(wide: Step, narrow: Step) -> Bool {
  claim result == step_includes(wide, narrow)

  match (wide, narrow) {
    (_, :fixed(segment)) => wide.accepts(segment)
    (:fixed(_), :param(_, _)) => false
    (:param(_, outer), :param(_, inner)) => slot_specificity.covers(outer, inner)
  }
}

// Whether some path fits both shapes.
fn overlaps(a: [Step], b: [Step]) -> Bool {
  claim result == overlaps_step_by_step(a, b)

  if a.size < b.size and not is_open(a) { return false }
  if b.size < a.size and not is_open(b) { return false }
  for at in 0..min(a.size, b.size) {
    if not steps_overlap(a[at], b[at]) { return false }
  }

  true
}

fn steps_overlap(a: Step, b: Step) -> Bool {
  claim result == steps_share(a, b)

  match (a, b) {
    (:fixed(segment), _) => b.accepts(segment)
    (_, :fixed(segment)) => a.accepts(segment)
    (:param(_, first), :param(_, second)) => slot_specificity.overlap(first, second)
  }
}

pub fn ties(a: [Step], b: [Step]) -> Bool {
  claim if is_well_formed(a) and is_well_formed(b) { result == are_tied(a, b) } by {
    if overlaps_step_by_step(a, b) { overlapping_is_sharing(a, b) }
  }

  overlaps(a, b) and covers(a, b) == covers(b, a)
}

pub proof fn untied_shapes_nest(a: [Step], b: [Step], segments: [Segment]) {
  claim if both_take(a, b, segments) and not are_tied(a, b) { includes(a, b) != includes(b, a) }
}

// Returns a path that fits both shapes.
pub fn shared_path(a: [Step], b: [Step]) -> List<Segment> {
  proved require share_a_path(a, b)
  claim takes(a, result) and takes(b, result)
  claim if is_well_formed(a) and is_well_formed(b) { is_request(result) }

  var segments = List<Segment>()
  for at in 0..max(a.size, b.size) {
    invariant every done in 0..min(at, a.size) { a[done].admits(segments[done]) }
    invariant every done in 0..min(at, b.size) { b[done].admits(segments[done]) }

    segments.push(
      if at >= a.size {
        example(b[at])
      } else if at >= b.size {
        example(a[at])
      } else {
        shared_segment(a[at], b[at])
      }
    )
  }

  segments
}

fn shared_segment(a: Step, b: Step) -> Segment {
  proved require steps_share(a, b)
  claim a.admits(result) and b.admits(result)
  claim a == :fixed(result) or b == :fixed(result) or is_harmless(result) and result.size > 0

  match (a, b) {
    (:fixed(segment), _) | (_, :fixed(segment)) => segment
    (:param(_, first), :param(_, second)) =>
      slot_specificity.shared_segment(first, second) else panic("the steps overlap")
  }
}

fn example(step: Step) -> Segment {
  claim step.admits(result)
  claim if step is :param(_, _) { is_harmless(result) and result.size > 0 }

  match step {
    :fixed(segment) => segment
    :param(_, slot) => slot_specificity.example(slot)
  }
}
