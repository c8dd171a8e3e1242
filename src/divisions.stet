// What a graph says about its species: which branches divide them, with what lengths and scores.
// Only claims use this module, and it shares no code with the rerooting that they're about.

part proofs/subdividing, proofs/trimming, proofs/example

import ./decimal { Exact }
import ./graph {
  Graph, Group, Link, Place, Weight, degree, has_its_children, is_child, is_connected, is_hung,
  leads_away_from, links_lead_down, nodes_differ,
}

// Two sets of nodes. They may be all the species, or just one on each side.
pub spec data Sides { left: List<Int>, right: List<Int> }

pub spec fn Sides.nodes(self) -> [Int] { @left + @right }

// Returns whether cutting this one link parts the two sides. In a tree, the links that divide one
// species from another are the path between them.
pub spec fn divides(links: [Link], link: Link, sides: Sides) -> Bool {
  any group: Group { cuts_off(links, link, sides, group) }
}

spec fn cuts_off(links: [Link], link: Link, sides: Sides, group: Group) -> Bool {
  group.is_crossed_by(link)
    and group.crossings(links) == 1
    and (every node in sides.left { group.has(node) })
    and every node in sides.right { not group.has(node) }
}

pub spec fn is_division(links: [Link], sides: Sides) -> Bool {
  any link in links { divides(links, link, sides) }
}

pub spec fn has_score(links: [Link], sides: Sides, score: Str) -> Bool {
  score != "" and any link in links { link.weight.support == score and divides(links, link, sides) }
}

// Returns whether the distance between the sides is unknown, for lack of a length.
pub spec fn has_gap(links: [Link], sides: Sides) -> Bool {
  any link in links { link.weight.length is none and divides(links, link, sides) }
}

// Returns the sum of the lengths between the sides, times 10^`places`.
pub spec fn distance(links: [Link], sides: Sides, places: Int) -> Int {
  links.sum(link => share(links, link, sides, places))
}

spec fn share(links: [Link], link: Link, sides: Sides, places: Int) -> Int {
  if divides(links, link, sides) { units(link.weight.length, places) } else { 0 }
}

spec fn units(length: Exact?, places: Int) -> Int {
  if length is some(known) { known.scaled(places) } else { 0 }
}

// Returns whether this many decimal places are enough for every length.
pub spec fn fit_in(links: [Link], places: Int) -> Bool {
  every link in links { fits_in(link.weight.length, places) }
}

spec fn fits_in(length: Exact?, places: Int) -> Bool {
  if length is some(known) { known.places <= places } else { true }
}

pub spec fn agree_on(before: [Link], after: [Link], sides: Sides) -> Bool {
  opaque

  is_division(after, sides) == is_division(before, sides)
    // **Scores.** The division has neither gained one nor lost one.
    and (every score: Str {
      has_score(after, sides, score) == has_score(before, sides, score)
    })
    // **Distances.** The sides are as far apart as they were, to the last digit.
    and has_gap(after, sides) == has_gap(before, sides)
    and every places: Size {
      if fit_in(before, places) and fit_in(after, places) {
        distance(after, sides, places) == distance(before, sides, places)
      }
    }
}

pub spec fn is_leaf(links: [Link], node: Int) -> Bool { degree(links, node) == 1 }

// Returns whether an edit has kept the graph in one piece, with the same leaves, and has changed
// nothing that it says about them.
pub spec fn keeps_leaves(before: [Link], after: [Link]) -> Bool {
  is_connected(after) == is_connected(before)
    and (every node: Size { is_leaf(after, node) == is_leaf(before, node) })
    and every sides: Sides {
      if sides.nodes().all(node => is_leaf(before, node)) { agree_on(before, after, sides) }
    }
}

// A root that has one child is only a species if it has a name.
pub spec fn is_species(graph: Graph, root: Int, node: Int) -> Bool {
  is_leaf(graph.links, node)
    and (node != root or (0 <= root < graph.names.size and graph.names[root] != ""))
}

pub spec fn Sides.are_species(self, graph: Graph, root: Int) -> Bool {
  @left.size > 0 and @right.size > 0 and @nodes().all(node => is_species(graph, root, node))
}

// Returns whether `after` is in one piece, has the graph's species as its leaves, and says just
// what the graph does about them.
pub spec fn keeps_species(graph: Graph, root: Int, after: [Link]) -> Bool {
  is_connected(after)
    and (every node: Size { is_leaf(after, node) == is_species(graph, root, node) })
    and every sides: Sides {
      if sides.are_species(graph, root) { agree_on(graph.links, after, sides) }
    }
}

// Edits can follow one another, so long as only the last needs more decimal places.
proof fn edits_combine(graph: Graph, root: Int, between: [Link], after: [Link]) {
  require keeps_species(graph, root, between), keeps_leaves(between, after)
  require every places: Size {
    if fit_in(graph.links, places) { fit_in(between, places) }
  }

  about keeps_species(graph, root, between), keeps_leaves(between, after)
  claim keeps_species(graph, root, after)
}

// Returns whether `after`, hung from `root`, is the same tree as `before`. If it has been edited,
// its root has two or more children, so that each species is written as a leaf.
pub spec fn is_rerooting(before: Graph, old_root: Int, after: Graph, root: Int) -> Bool {
  (root == old_root and identical(after, before))
    or (keeps_species(before, old_root, after.links)
      and after.has_no_loop()
      and degree(after.links, root) >= 2
      and (after.names == before.names or after.names == before.names + [""]))
}
