// What `print` has yet to add to its text.

part of writer

// Returns the rest of a subtree's text, once `started` of its children have been printed.
spec fn ending(shape: Shape, started: Int) -> [u8] {
  if not (0 < started <= shape.children.size) { return spelled(shape) }
  parts = shape.children.map(child => spelled(child))
  parts[started..].flat_map(part => [','] + part) + [')'] + shape.caption
}

proof fn next_child(shape: Shape, started: Int) {
  require 0 <= started < shape.children.size
  claim ending(shape, started)
    == [if started == 0 { '(' } else { ',' }]
      + spelled(shape.children[started])
      + ending(shape, started + 1)
}

spec fn unprinted(subtrees: [Subtree], path: [Visit]) -> [u8] {
  visit = path.last() else return []
  top = subtrees.get(visit.at) else return []
  ending(shape_of(subtrees, top), visit.started) + unprinted(subtrees, path[..path.size - 1])
}

spec fn is_path(subtrees: [Subtree], path: [Visit]) -> Bool {
  every visit in path {
    visit.at < subtrees.size
      and is_sound(subtrees, subtrees[visit.at])
      and visit.started <= subtrees[visit.at].children.count()
  }
}
