// An index of shapes by their fixed segments, so that a request or a new route is only compared
// with a few of them.

part proofs/tree

import ./path { Segment }
import ./shape { Step, ends_in_rest, is_open }
import ./slots { Slot }

// The root is the first node, and a child is a position in `nodes`.
pub type Tree { nodes: List<Node> }
  claim is_linked(@nodes)

// Parameters of every type share one child, and `ids` has the shapes that end here.
type Node {
  fixed: Map<Segment, Size> = Map(),
  longest_fixed: Size = 0,
  param: Size? = none,
  ids: List<Size> = [],
}
  claim every segment, _ in @fixed { segment.size <= @longest_fixed }

// Whether the id is at the node that the shape leads to.
pub spec fn Tree.lists(self, shape: [Step], id: Int) -> Bool {
  end_of(@nodes, shape) is some(at)
    and at < @nodes.size
    and any listed in @nodes[at].ids { listed == id }
}

pub spec fn Tree.has_ids_below(self, limit: Int) -> Bool {
  every node in @nodes {
    every id in node.ids { id < limit }
  }
}

pub fn Tree.new() -> Tree {
  claim result.has_ids_below(0)

  Tree { nodes: [Node {}] }
}

fn Node.child(self, step: Step) -> Size? {
  match step {
    :fixed(segment) => @fixed_child(segment)
    :param(_, _) => @param
  }
}

// Every lookup of a fixed segment comes here. A request may reach many nodes at once, so a long
// segment mustn't be hashed at each of them.
fn Node.fixed_child(self, segment: [u8]) -> Size? {
  claim result == @fixed.get(segment)

  if segment.size > @longest_fixed { none } else { @fixed.get(segment) }
}

fn Node.add_fixed_child(edit self, segment: Segment, child: Size) {
  @longest_fixed = max(@longest_fixed, segment.size)
  @fixed[segment] = child
}

pub fn Tree.insert(edit self, shape: [Step], id: Size) {
  claim @lists(shape, id)
  claim every other: [Step], listed: Size {
    if (old self).lists(other, listed) { @lists(other, listed) }
  }

  claim if (old self).has_ids_below(id) { @has_ids_below(id + 1) }

  var at: Size = 0
  for depth, step in shape {
    // Links are only ever added, so every shape still leads where it did.
    invariant extends(@nodes, old @nodes) and has_same_ids(@nodes, old @nodes)
    invariant end_of(@nodes, shape[..depth]) == some(at)

    at = @make_child(at, step)
  }

  spec linked = @nodes
  @nodes[at].ids.push(id)
  proof ends_stay(@nodes, linked, shape)
}

// Returns the parent's child for a step, and adds it if it's new.
fn Tree.make_child(edit self, parent: Size, step: Step) -> Size {
  proved require parent < @nodes.size
  claim result < @nodes.size and @nodes[parent].child(step) == some(result)
  claim extends(@nodes, old @nodes)
  claim has_same_ids(@nodes, old @nodes)

  if @nodes[parent].child(step) is some(child) { return child }

  child = @nodes.size
  @nodes.push(Node {})
  match step {
    :fixed(segment) => @nodes[parent].add_fixed_child(segment, child)
    :param(_, _) => @nodes[parent].param = child
  }

  child
}

// Whether the path begins with the shape, going only by its fixed segments.
pub spec fn begins_like(segments: [Segment], shape: [Step]) -> Bool {
  shape.size <= segments.size and every at in 0..shape.size {
    if shape[at] is :fixed(wanted) { segments[at] == wanted }
  }
}

// Returns the ids of the shapes that the path could begin with, going by their fixed segments. It
// follows all branches side by side, so it never visits a node twice.
pub fn Tree.candidates(self, segments: [Segment]) -> List<Size> {
  claim every shape: [Step], id: Size {
    if @lists(shape, id) and begins_like(segments, shape) { result.has(id) }
  }

  claim every limit: Size {
    if @has_ids_below(limit) {
      every id in result { id < limit }
    }
  }

  var ids = @nodes[0].ids, level: List<Size> = [0], next = List<Size>()
  for depth, segment in segments {
    // The level has each node that the path leads to at this depth.
    invariant every shape: [Step] {
      if shape.size == depth
          and begins_like(segments, shape)
          and end_of(@nodes, shape) is some(at) {
        level.has(at)
      }
    }

    // No shape that ends at this depth or before has been missed.
    invariant every shape: [Step], id: Size {
      if shape.size <= depth and @lists(shape, id) and begins_like(segments, shape) { ids.has(id) }
    }

    @list_children(level, segment, edit next)
    prove every shape: [Step] {
      if shape.size == depth + 1
          and begins_like(segments, shape)
          and end_of(@nodes, shape) is some(at) {
        next.has(at)
      }
    }

    if next.is_empty() {
      prove every shape: [Step] {
        if shape.size > depth and begins_like(segments, shape) { end_of(@nodes, shape) is none }
      } by {
        prefixes_lead_somewhere(@nodes, shape, depth + 1)
      }

      break
    }

    @add_ids(next, edit ids)
    swap(edit level, edit next)
  }

  ids
}

// Whether `other` could share a path with the shape, going by its length and its fixed segments.
pub spec fn may_overlap(shape: [Step], other: [Step]) -> Bool {
  (other.size <= shape.size or ends_in_rest(shape)) and every at in 0..min(shape.size, other.size) {
    if other[at] is :fixed(segment) { shape[at].admits(segment) }
  }
}

// Returns the ids of the shapes that may overlap this one. A parameter follows every branch that it
// takes, and a rest follows them to their ends.
pub fn Tree.neighbors(self, shape: [Step]) -> List<Size> {
  claim every other: [Step], id: Size {
    if @lists(other, id) and may_overlap(shape, other) { result.has(id) }
  }

  claim every limit: Size {
    if @has_ids_below(limit) {
      every id in result { id < limit }
    }
  }

  var ids = @nodes[0].ids, level: List<Size> = [0], next = List<Size>(), steps = shape
  spec var depth = 0
  while not level.is_empty() and (not steps.is_empty() or is_open(shape)) {
    invariant depth >= 0 and steps == shape[min(depth, shape.size)..]
    invariant every limit: Size {
      if @has_ids_below(limit) {
        every id in ids { id < limit }
      }
    }

    // Each shape that's still to be found goes through a node of this level.
    invariant every other: [Step] {
      if other.size >= depth and may_overlap(shape, other) and end_of(@nodes, other) is not none {
        end_of(@nodes, other[..depth]) is some(at) and level.has(at)
      }
    }

    invariant every other: [Step], id: Size {
      if other.size <= depth and @lists(other, id) and may_overlap(shape, other) { ids.has(id) }
    }

    match steps.first() {
      some(:fixed(segment)) => @list_children(level, segment, edit next)
      some(:param(_, slot)) => @list_children_in_slot(level, slot, edit next)
      // Only a rest goes on past the last step.
      none => @list_children_in_slot(level, Slot([], :rest, []), edit next)
    }

    prove every other: [Step] {
      if other.size > depth and may_overlap(shape, other) and end_of(@nodes, other) is not none {
        end_of(@nodes, other[..depth + 1]) is some(at) and next.has(at)
      }
    } by {
      prefixes_lead_somewhere(@nodes, other, depth + 1)
    }

    @add_ids(next, edit ids)
    swap(edit level, edit next)
    if not steps.is_empty() { steps = steps[1..] }
    spec depth += 1
  }

  ids
}

fn Tree.list_children(self, level: [Size], segment: [u8], edit next: List<Size>) {
  proved require every at in level { at < @nodes.size }
  claim every child in next { child < @nodes.size }
  claim every at in level {
    if @nodes[at].fixed.get(segment) is some(child) { next.has(child) }
  }

  claim every at in level {
    if @nodes[at].param is some(child) { next.has(child) }
  }

  next.clear()
  for at in level {
    if @nodes[at].fixed_child(segment) is some(child) { next.push(child) }
    if @nodes[at].param is some(child) { next.push(child) }
  }
}

fn Tree.list_children_in_slot(self, level: [Size], slot: Slot, edit next: List<Size>) {
  proved require every at in level { at < @nodes.size }
  claim every child in next { child < @nodes.size }
  claim every at in level {
    every segment, child in @nodes[at].fixed {
      if slot.admits(segment) { next.has(child) }
    }
  }

  claim every at in level {
    if @nodes[at].param is some(child) { next.has(child) }
  }

  next.clear()
  for at in level {
    for segment, child in @nodes[at].fixed {
      if slot.accepts(segment) { next.push(child) }
    }

    if @nodes[at].param is some(child) { next.push(child) }
  }
}

fn Tree.add_ids(self, level: [Size], edit ids: List<Size>) {
  proved require every at in level { at < @nodes.size }
  claim every id in old ids { ids.has(id) }
  claim every at in level {
    every id in @nodes[at].ids { ids.has(id) }
  }

  claim every id in ids {
    (old ids).has(id) or any at in level { @nodes[at].ids.has(id) }
  }

  for at in level { ids.extend(@nodes[at].ids) }
}
