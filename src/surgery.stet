// The two edits that rerooting makes among the species: taking the old root out of its branch, and
// putting a new one into another.
//
// `cut` and `join` each begin with the claims that `write` rests on, which say in the terms of
// src/divisions.stet that the species can't tell the difference. Several edits would meet those, so
// the claims after them add which one is made, link by link. No claim of `write` needs these.

import ./decimal { Exact }
import ./divisions { Subdivision, fit_in, keeps_leaves }
import ./graph { Graph, Link, Weight, degree }

// Returns whether a path over `left` and `right` is exactly as long as one over `whole`. A missing
// length makes the path's length unknown, and it mustn't take a known one with it, other than 0.
spec fn adds_up(whole: Exact?, left: Exact?, right: Exact?) -> Bool {
  match (left, right) {
    (some(a), some(b)) => whole is some(total) and decimal.is_sum(total, a, b)
    (some(known), none) | (none, some(known)) => whole is none and known.units.value() == 0
    (none, none) => whole is none
  }
}

// Puts a new node halfway along a link, and returns it.
pub fn split(edit graph: Graph, link: Size) -> Size {
  require link < graph.links.size

  spec before = old graph.links

  claim every half in [graph.links[link], graph.links[before.size]] {
    match before[link].weight.length {
      some(length) => half.weight.length is some(part) and decimal.is_half(part, length)
      none => half.weight.length is none
    }
  }

  offset = graph.links[link].weight.length.map(length => length.half())
  cut(edit graph, link, offset)
}

// Puts a new node on a link, `offset` from its end `a`, and returns it. Both pieces divide the
// species as the link did, so both have its score.
pub fn cut(edit graph: Graph, link: Size, offset: Exact?) -> Size {
  require link < graph.links.size
  require (offset is none) == (graph.links[link].weight.length is none)

  spec before = old graph.links
  spec last = before.size

  // **Distances, scores and species** are as they were, and the new node is unnamed.
  claim if (old graph).has_its_ends() {
    keeps_leaves(before, graph.links) and degree(graph.links, result) == 2
  }

  claim result == (old graph.names).size and graph.names == old graph.names + [""]

  // The link becomes a path through the new node, and nothing else changes.
  claim graph.links.size == last + 1
  claim graph.links[link].a == before[link].a and graph.links[link].b == result
  claim graph.links[last].a == result and graph.links[last].b == before[link].b
  claim every other in 0..last {
    other == link or identical(graph.links[other], before[other])
  }

  // The cut is at `offset`, where `keeps_leaves` only needs the pieces to add up.
  claim identical(graph.links[link].weight.length, offset)
  claim match (before[link].weight.length, offset, graph.links[last].weight.length) {
    (some(length), some(part), some(rest)) => decimal.is_difference(rest, length, part)
    (none, none, none) => true
    else => false
  }

  // Both pieces have the score, where `keeps_leaves` only needs one of them to.
  claim graph.links[link].weight.support == before[link].weight.support
  claim graph.links[last].weight.support == before[link].weight.support

  whole = graph.links[link]
  middle = graph.names.size
  rest: Exact? = match (whole.weight.length, offset) {
    (some(length), some(part)) => length.minus(part)
    else => none
  }

  graph.names.push("")
  graph.links[link] = Link {
    a: whole.a,
    b: middle,
    weight: Weight { ..whole.weight, length: offset },
  }

  graph.links.push(Link { a: middle, b: whole.b, weight: Weight { ..whole.weight, length: rest } })
  proof if (old graph).has_its_ends() {
    divisions.subdividing_keeps_leaves(Subdivision {
      fine: graph.links,
      coarse: before,
      middle,
      first: link,
      second: last,
    })
  }

  middle
}

// Only two different scores, or a length beside a missing one, can stop two links from being
// joined.
spec fn can_join(left: Weight, right: Weight) -> Bool {
  (left.support == "" or right.support == "" or left.support == right.support)
    and ((left.length is not none and right.length is not none)
      or adds_up(none, left.length, right.length))
}

// Removes a node by making its two links into one, which takes the place of `first`. Returns false,
// and changes nothing, if one link can't say all that the two did.
pub fn join(edit graph: Graph, middle: Size, first: Size, second: Size) -> Bool {
  require first < second < graph.links.size
  require graph.links[first].touches(middle), graph.links[second].touches(middle)

  spec before = old graph.links
  spec one_end = before[first].other_end(middle)
  spec other_end = before[second].other_end(middle)

  // **Distances, scores and species** are as they were, if the node has no other links. No name
  // changes, and no length needs more decimal places.
  claim if degree(before, middle) == 2 {
    keeps_leaves(before, graph.links) and every node: Size {
      node == middle or degree(graph.links, node) == degree(before, node)
    }
  }

  claim graph.names == old graph.names
  claim every places: Size {
    if fit_in(before, places) { fit_in(graph.links, places) }
  }

  // The links are joined whenever they can be, where `keeps_leaves` would let them always stay.
  claim result == can_join(before[first].weight, before[second].weight)
  claim if not result { identical(graph.links, before) }

  // The path through the node becomes one link, and the other links stay as they were.
  claim if result {
    graph.links[first].a == one_end and graph.links[first].b == other_end
  }

  claim if result {
    identical(graph.links, before.with_item_at(first, graph.links[first]).without(second))
  }

  // That link is as long as the two, and has just the score that either had. `keeps_leaves` only
  // says so of a link between species, and of a node that has no other links.
  claim if result {
    adds_up(
      graph.links[first].weight.length,
      before[first].weight.length,
      before[second].weight.length,
    )
  }

  claim graph.links[first].weight.support == before[first].weight.support
    or graph.links[first].weight.support == before[second].weight.support

  claim if result {
    every piece in [before[first], before[second]] {
      piece.weight.support == "" or piece.weight.support == graph.links[first].weight.support
    }
  }

  left = graph.links[first]
  right = graph.links[second]
  weight = joined(left.weight, right.weight) else return false
  graph.links[first] = Link { a: left.other_end(middle), b: right.other_end(middle), weight }
  graph.links.remove(second)
  proof if degree(before, middle) == 2 {
    prove degree(before.without(second).without(first), middle) == 0
    divisions.subdividing_keeps_leaves(Subdivision {
      fine: before,
      coarse: graph.links,
      middle,
      first,
      second,
    })
  }

  true
}

fn joined(left: Weight, right: Weight) -> Weight? {
  support = try left.support_shared_with(right)
  length: Exact? = match (left.length, right.length) {
    (some(a), some(b)) => a.plus(b)
    (some(known), none) | (none, some(known)) => if known.is_zero() { none } else { return none }
    (none, none) => none
  }

  Weight { length, support }
}
