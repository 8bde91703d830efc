// Terms and lemmas for the proof that the tree never loses a shape.

part of tree

spec fn is_linked(nodes: [Node]) -> Bool {
  nodes.size > 0 and every node in nodes {
    (if node.param is some(child) { child < nodes.size })
      and every _, child in node.fixed { child < nodes.size }
  }
}

// The node that a shape's steps lead to from the root.
spec fn end_of(nodes: [Node], shape: [Step]) -> Size? {
  if shape.size == 0 { return some(0) }
  parent = try end_of(nodes, shape[..shape.size - 1])
  if parent < nodes.size { nodes[parent].child(shape[shape.size - 1]) } else { none }
}

// Whether `after` has all the links that `before` has.
spec fn extends(after: [Node], before: [Node]) -> Bool {
  before.size <= after.size and every at in 0..before.size {
    (before[at].param is none or after[at].param == before[at].param)
      and (every segment, child in before[at].fixed { after[at].fixed.get(segment) == some(child) })
  }
}

spec fn has_same_ids(after: [Node], before: [Node]) -> Bool {
  every at in 0..after.size {
    if at < before.size { after[at].ids == before[at].ids } else { after[at].ids.size == 0 }
  }
}

proof fn ends_stay(after: [Node], before: [Node], shape: [Step]) {
  require extends(after, before)
  claim if end_of(before, shape) is some(at) { end_of(after, shape) == some(at) }

  if shape.size > 0 { ends_stay(after, before, shape[..shape.size - 1]) }
}

proof fn prefixes_lead_somewhere(nodes: [Node], shape: [Step], size: Int) {
  require 0 <= size <= shape.size
  claim if end_of(nodes, shape) is not none { end_of(nodes, shape[..size]) is not none }

  if size < shape.size {
    prefixes_lead_somewhere(nodes, shape[..shape.size - 1], size)
  }
}
