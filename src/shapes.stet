// The standard order and the standard text, defined by plain recursion. Only claims use this
// module, and the writer is proved to agree with it.

part proofs/ordering

// A subtree whose nodes have no numbers. `caption` is its top node's label, score and length.
pub spec data Shape { caption: List<u8>, first_name: List<u8>, children: List<Shape> }

pub spec fn Shape.node_count(self) -> Int {
  claim result >= 1

  1 + @children.sum(child => child.node_count())
}

pub spec fn node_count(shapes: [Shape]) -> Int {
  claim result >= 0

  shapes.sum(shape => shape.node_count())
}

// Returns whether `left` comes first, where two rows of subtrees first differ.
pub spec fn precedes(left: [Shape], right: [Shape]) -> Bool {
  decreases node_count(left)

  if left.size == 0 or right.size == 0 { return false }
  (a, b) = (left[0], right[0])
  if a.first_name != b.first_name { return a.first_name.less(b.first_name) }
  if a.children.size != b.children.size { return a.children.size < b.children.size }
  if a.caption != b.caption { return a.caption.less(b.caption) }
  precedes(a.children + left[1..], b.children + right[1..])
}

pub spec fn is_before(a: Shape, b: Shape) -> Bool { precedes([a], [b]) }

pub spec fn in_order(shapes: [Shape]) -> [Shape] {
  if shapes.size == 0 { [] } else { inserted(shapes[0], in_order(shapes[1..])) }
}

spec fn inserted(shape: Shape, row: [Shape]) -> [Shape] {
  if row.size == 0 or not is_before(row[0], shape) { return [shape] + row }
  [row[0]] + inserted(shape, row[1..])
}

// Puts the children of every node in order. A group goes by its first child's first name.
pub spec fn standard(shape: Shape) -> Shape {
  children = in_order(shape.children.map(child => standard(child)))
  first_name = if children.size == 0 { shape.first_name } else { children[0].first_name }
  Shape { caption: shape.caption, first_name, children }
}

// Returns a subtree's Newick text, with its children as they stand.
pub spec fn spelled(shape: Shape) -> [u8] {
  parts = shape.children.map(child => spelled(child))
  if parts.size == 0 { return shape.caption }
  ['('] + parts[0] + parts[1..].flat_map(part => [','] + part) + [')'] + shape.caption
}
