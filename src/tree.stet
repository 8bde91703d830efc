// An index of shapes by their fixed segments, so that a request only looks at a few of them.

import ./path { Segment }
import ./shape { Step }

// The root is the first node, and a child is a position in `nodes`.
pub type Tree { nodes: List<Node> }

// Parameters of every type share one child, and `ids` has the shapes that end here.
type Node { fixed: Map<Segment, Size> = Map(), param: Size? = none, ids: List<Size> = [] }

pub fn Tree.new() -> Tree { Tree { nodes: [Node {}] } }

fn Node.child(self, step: Step) -> Size? {
  match step {
    :fixed(segment) => @fixed.get(segment)
    :param(_, _) => @param
  }
}

pub fn Tree.insert(edit self, shape: [Step], id: Size) {
  var at: Size = 0
  for step in shape { at = @make_child(at, step) }
  @nodes[at].ids.push(id)
}

// Returns the parent's child for a step, and adds it if it's new.
fn Tree.make_child(edit self, parent: Size, step: Step) -> Size {
  if @nodes[parent].child(step) is some(child) { return child }

  child = @nodes.size
  @nodes.push(Node {})
  match step {
    :fixed(segment) => @nodes[parent].fixed[segment] = child
    :param(_, _) => @nodes[parent].param = child
  }

  child
}

// Returns the ids of the shapes that the path could begin with, going by their fixed segments. It
// follows all branches side by side, so it never visits a node twice.
pub fn Tree.candidates(self, segments: [Segment]) -> List<Size> {
  var ids = @nodes[0].ids, level: List<Size> = [0], next = List<Size>()
  for segment in segments {
    next.clear()
    for at in level {
      if @nodes[at].fixed.get(segment) is some(child) { next.push(child) }
      if @nodes[at].param is some(child) { next.push(child) }
    }

    if next.is_empty() { break }
    for at in next { ids.extend(@nodes[at].ids) }
    swap(edit level, edit next)
  }

  ids
}
