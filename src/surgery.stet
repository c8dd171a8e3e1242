// The two edits that rerooting makes among the species: taking the old root out of its branch, and
// putting a new one into another.

import ./decimal { Exact }
import ./divisions { Subdivision, fit_in, keeps_leaves }
import ./graph { Graph, Link, Weight, degree }

// Returns whether a link has one end in the group of nodes and one outside it.
spec fn crosses(link: Link, group: Set<Size>) -> Bool { group.has(link.a) != group.has(link.b) }

// Returns whether cutting this link is what divides the group from the other nodes.
spec fn divides(links: [Link], index: Int, group: Set<Size>) -> Bool {
  every other in 0..links.size { crosses(links[other], group) == (other == index) }
}

// Returns whether the division between the group and the other nodes has this score.
spec fn has_score(links: [Link], group: Set<Size>, score: Str) -> Bool {
  score.size > 0 and any index in 0..links.size {
    links[index].weight.support == score and divides(links, index, group)
  }
}

// Returns whether a path over `left` and `right` is exactly as long as one over `whole`. A missing
// length makes the path's length unknown, and it mustn't take a known one with it, other than 0.
spec fn adds_up(whole: Exact?, left: Exact?, right: Exact?) -> Bool {
  match (left, right) {
    (some(a), some(b)) => whole is some(total) and decimal.is_sum(total, a, b)
    (some(known), none) | (none, some(known)) => whole is none and known.units.value() == 0
    (none, none) => whole is none
  }
}

// Puts a new node halfway along a link, and returns it.
pub fn split(edit graph: Graph, link: Size) -> Size {
  require link < graph.links.size

  spec before = old graph.links

  claim every half in [graph.links[link], graph.links[before.size]] {
    match before[link].weight.length {
      some(length) => half.weight.length is some(part) and decimal.is_half(part, length)
      none => half.weight.length is none
    }
  }

  offset = graph.links[link].weight.length.map(length => length.half())
  cut(edit graph, link, offset)
}

// Puts a new node on a link, `offset` from its end `a`, and returns it. Both pieces divide the
// species as the link did, so both have its score.
pub fn cut(edit graph: Graph, link: Size, offset: Exact?) -> Size {
  require link < graph.links.size
  require (offset is none) == (graph.links[link].weight.length is none)

  spec before = old graph.links
  spec last = before.size

  // The link becomes a path through a new, unnamed node, and nothing else changes.
  claim result == (old graph.names).size and graph.names == old graph.names + [""]
  claim graph.links.size == last + 1
  claim graph.links[link].a == before[link].a and graph.links[link].b == result
  claim graph.links[last].a == result and graph.links[last].b == before[link].b
  claim every other in 0..last {
    other == link or identical(graph.links[other], before[other])
  }

  // **Distances.**
  claim identical(graph.links[link].weight.length, offset)
  claim match (before[link].weight.length, offset, graph.links[last].weight.length) {
    (some(length), some(part), some(rest)) => decimal.is_difference(rest, length, part)
    (none, none, none) => true
    else => false
  }

  // **Scores.** Each division has the scores that it had, whichever end the new node goes with.
  claim every group: Set<Size> {
    every score: Str {
      if group.has(result) == group.has(before[link].a)
          or group.has(result) == group.has(before[link].b) {
        has_score(graph.links, group, score) == has_score(before, group, score)
      }
    }
  }

  claim if (old graph).has_its_ends() {
    keeps_leaves(before, graph.links) and degree(graph.links, result) == 2
  }

  whole = graph.links[link]
  middle = graph.names.size
  rest: Exact? = match (whole.weight.length, offset) {
    (some(length), some(part)) => length.minus(part)
    else => none
  }

  graph.names.push("")
  graph.links[link] = Link {
    a: whole.a,
    b: middle,
    weight: Weight { ..whole.weight, length: offset },
  }

  graph.links.push(Link { a: middle, b: whole.b, weight: Weight { ..whole.weight, length: rest } })
  proof if (old graph).has_its_ends() {
    divisions.subdividing_keeps_leaves(Subdivision {
      fine: graph.links,
      coarse: before,
      middle,
      first: link,
      second: last,
    })
  }

  middle
}

// Only two different scores, or a length beside a missing one, can stop two links from being
// joined.
spec fn can_join(left: Weight, right: Weight) -> Bool {
  (left.support == "" or right.support == "" or left.support == right.support)
    and ((left.length is not none and right.length is not none)
      or adds_up(none, left.length, right.length))
}

// Removes a node by making its two links into one, which takes the place of `first`. Returns false,
// and changes nothing, if one link can't say all that the two did.
pub fn join(edit graph: Graph, middle: Size, first: Size, second: Size) -> Bool {
  require first < second < graph.links.size
  require graph.links[first].touches(middle), graph.links[second].touches(middle)

  spec before = old graph.links
  spec one_end = before[first].other_end(middle)
  spec other_end = before[second].other_end(middle)

  claim result == can_join(before[first].weight, before[second].weight)
  claim graph.names == old graph.names
  claim if not result { identical(graph.links, before) }

  // The path through the node becomes one link, and the other links stay as they were.
  claim if result {
    graph.links[first].a == one_end and graph.links[first].b == other_end
  }

  claim if result {
    identical(graph.links, before.with_item_at(first, graph.links[first]).without(second))
  }

  // **Distances.**
  claim if result {
    adds_up(
      graph.links[first].weight.length,
      before[first].weight.length,
      before[second].weight.length,
    )
  }

  // **Scores.** No division loses a score, and the new link has none but those of the old two.
  claim every group: Set<Size> {
    every score: Str {
      if has_score(before, group, score) { has_score(graph.links, group, score) }
    }
  }

  // Nor does a division gain one. The removed node goes with the end of its unscored link, if any.
  claim every group: Set<Size> {
    every score: Str {
      beside = if before[first].weight.support == "" { one_end } else { other_end }
      if group.has(middle) == group.has(beside) {
        has_score(graph.links, group, score) == has_score(before, group, score)
      }
    }
  }

  claim graph.links[first].weight.support == before[first].weight.support
    or graph.links[first].weight.support == before[second].weight.support

  // If the node has no other links, the species can't tell that it has gone.
  claim if degree(before, middle) == 2 {
    keeps_leaves(before, graph.links) and every node: Size {
      node == middle or degree(graph.links, node) == degree(before, node)
    }
  }

  claim every places: Size {
    if fit_in(before, places) { fit_in(graph.links, places) }
  }

  left = graph.links[first]
  right = graph.links[second]
  weight = joined(left.weight, right.weight) else return false
  graph.links[first] = Link { a: left.other_end(middle), b: right.other_end(middle), weight }
  graph.links.remove(second)
  proof if degree(before, middle) == 2 {
    prove degree(before.without(second).without(first), middle) == 0
    divisions.subdividing_keeps_leaves(Subdivision {
      fine: before,
      coarse: graph.links,
      middle,
      first,
      second,
    })
  }

  true
}

fn joined(left: Weight, right: Weight) -> Weight? {
  support = try left.support_shared_with(right)
  length: Exact? = match (left.length, right.length) {
    (some(a), some(b)) => a.plus(b)
    (some(known), none) | (none, some(known)) => if known.is_zero() { none } else { return none }
    (none, none) => none
  }

  Weight { length, support }
}
