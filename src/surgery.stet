// The two edits that rerooting makes among the species: taking the old root out of its branch, and
// putting a new one into another.

import ./decimal { Exact }
import ./graph { Graph, Link, Weight }

// Puts a new node halfway along a link, and returns it. Both halves divide the species as the link
// did, so both have its score.
pub fn split(edit graph: Graph, link: Size) -> Size {
  require link < graph.links.size

  whole = graph.links[link]
  middle = graph.names.size
  half = Weight {
    length: whole.weight.length.map(length => length.half()),
    support: whole.weight.support,
  }

  graph.names.push("")
  graph.links[link] = Link { a: whole.a, b: middle, weight: half }
  graph.links.push(Link { a: middle, b: whole.b, weight: half })
  middle
}

// Removes a node by making its two links into one, which takes the place of `first`. Returns false,
// and changes nothing, if one link can't say all that the two did.
pub fn join(edit graph: Graph, middle: Size, first: Size, second: Size) -> Bool {
  require first < second < graph.links.size

  left = graph.links[first]
  right = graph.links[second]
  weight = joined(left.weight, right.weight) else return false
  graph.links[first] = Link { a: left.other_end(middle), b: right.other_end(middle), weight }
  graph.links.swap_remove(second)
  true
}

fn joined(left: Weight, right: Weight) -> Weight? {
  if not left.support.is_empty()
      and not right.support.is_empty()
      and left.support != right.support {
    return none
  }

  support = if left.support.is_empty() { right.support } else { left.support }
  length: Exact? = match (left.length, right.length) {
    (some(a), some(b)) => a.plus(b)
    (some(known), none) | (none, some(known)) => if known.is_zero() { none } else { return none }
    (none, none) => none
  }

  Weight { length, support }
}
