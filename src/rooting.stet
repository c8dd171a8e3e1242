// Finds or makes the node that a tree is written from.

import ./divisions { fit_in, is_rerooting, keeps_leaves, keeps_species }
import ./graph { Graph, Place, degree, leads_away_from }
import ./midpoint
import ./surgery
import ./tree { Edge, Tree, WriteError }

// Where to write a tree from: its own root, one of its inner nodes, the middle of an edge, the
// branch that divides the named species from the rest, or halfway along the longest path between
// two species.
pub type Root = as_given | node(Size) | edge(Size) | outgroup(List<Text>) | midpoint

// Returns the chosen root's node. `graph` starts as the graph of `tree`.
pub fn place(edit graph: Graph, tree: Tree, root: Root) -> Size {
  claim if succeeds and (old graph).is_tree(tree.root) {
    is_rerooting(old graph, tree.root, graph, result)
  }

  claim if root is :as_given {
    succeeds and result == tree.root and identical(graph, old graph)
  }

  claim if succeeds and root is :node(node) { result == node }

  // These roots are on a branch. That it's the chosen one is only tested.
  claim if succeeds and (old graph).is_tree(tree.root) and root is :edge(_) | :outgroup(_) {
    degree(graph.links, result) == 2
  }

  match root {
    :as_given => tree.root
    :node(node) => at_node(edit graph, tree.root, node)
    :edge(index) => {
      edge = tree.edges.get(index) else fail WriteError.no_such_edge(index)
      on_edge(edit graph, tree.root, edge)
    }
    :outgroup(names) => beside_outgroup(edit graph, tree.root, names)
    :midpoint => at_midpoint(edit graph, tree.root)
  }
}

fn at_node(edit graph: Graph, old_root: Size, node: Size) -> Size {
  claim if succeeds and (old graph).is_tree(old_root) {
    is_rerooting(old graph, old_root, graph, result)
  }

  claim if succeeds { result == node }

  if node >= graph.names.size { fail WriteError.no_such_node(node) }
  if node == old_root { return node }

  // Most programs would no longer see a species that had become the root.
  if graph.links_at(node).size == 1 { fail WriteError.root_is_a_species }

  top = trim_stem(edit graph, old_root)
  if graph.links_at(node).is_empty() { fail WriteError.root_is_above_all_species }
  if top != node { _ = remove_old_root(edit graph, top) }
  node
}

fn on_edge(edit graph: Graph, old_root: Size, edge: Edge) -> Size {
  claim if succeeds and (old graph).is_tree(old_root) {
    is_rerooting(old graph, old_root, graph, result) and degree(graph.links, result) == 2
  }

  top = trim_stem(edit graph, old_root)
  if graph.links_at(edge.parent).is_empty() { fail WriteError.root_is_above_all_species }

  // The two edges of the old root count as one, so it makes no difference which was chosen.
  link = if remove_old_root(edit graph, top) is some(joined) and edge.parent == top {
    joined
  } else {
    graph.links.find_where(link => link.a == edge.parent and link.b == edge.child)
      else panic("the other links are as the tree gave them")
  }

  surgery.split(edit graph, link)
}

fn beside_outgroup(edit graph: Graph, old_root: Size, names: [Text]) -> Size {
  claim if succeeds and (old graph).is_tree(old_root) {
    is_rerooting(old graph, old_root, graph, result) and degree(graph.links, result) == 2
  }

  top = trim_stem(edit graph, old_root)
  (outgroup, others) = divide_species(graph, top, names)
  if outgroup.is_empty() or others.is_empty() { fail WriteError.root_is_above_all_species }

  _ = remove_old_root(edit graph, top)
  below = subtree_of(graph, outgroup, others[0]) else fail WriteError.outgroup_is_not_a_branch
  link = below.link else panic("the outgroup doesn't have the species at the top")

  // A node that's already on the branch, such as an old root that had to stay, will do.
  above = graph.links[link].other_end(below.node)
  if graph.links_at(above).size == 2 { above } else { surgery.split(edit graph, link) }
}

fn at_midpoint(edit graph: Graph, old_root: Size) -> Size {
  claim if succeeds and (old graph).is_tree(old_root) {
    is_rerooting(old graph, old_root, graph, result)
  }

  top = trim_stem(edit graph, old_root)
  _ = remove_old_root(edit graph, top)
  match midpoint.find(graph) {
    :node(node) => node
    :on_link(link, offset) => surgery.cut(edit graph, link, offset)
  }
}

// Returns the species that have one of the names, and the others.
fn divide_species(graph: Graph, top: Size, names: [Text]) -> (Set<Size>, List<Size>) {
  wanted = Set.of(names.map(name => name[..]))
  var named = Set<Size>(), others = List<Size>(), found = Set<Str>()
  for place in graph.hang_from(top) {
    link_count = place.children.count() + Int(place.link is not none)
    if link_count > 1 { continue }
    if wanted.has(graph.names[place.node]) {
      named.add(place.node)
      found.add(graph.names[place.node])
    } else {
      others.push(place.node)
    }
  }

  for name in names {
    if not found.has(name) { fail WriteError.no_such_species(name) }
  }

  (named, others)
}

data Tally { inside: Size = 0, outside: Size = 0 }

// Hangs the graph from a species outside the group, and returns the smallest subtree that has all
// of the group. Returns none if that has other species too.
fn subtree_of(graph: Graph, group: Set<Size>, outsider: Size) -> Place? {
  places = graph.hang_from(outsider)
  var tallies = List.filled(places.size, Tally {})
  for at, place in reverse places {
    below = tallies[place.children.start..place.children.end]
    tally = if group.has(place.node) {
      Tally { inside: 1 }
    } else if below.is_empty() {
      Tally { outside: 1 }
    } else {
      Tally { inside: below.sum(child => child.inside), outside: below.sum(child => child.outside) }
    }

    if tally.inside == group.size {
      return if tally.outside == 0 { place } else { none }
    }

    tallies[at] = tally
  }

  panic("the whole graph has all of the group")
}

// Removes an unnamed root that has one child, and whatever else is above the first fork, since that
// would become a new leaf. Returns the highest node that's left.
fn trim_stem(edit graph: Graph, old_root: Size) -> Size {
  spec before = old graph

  // Nothing is left of a tree that has just one species.
  claim if before.is_tree(old_root) {
    graph.links.is_empty() or keeps_species(before, old_root, graph.links)
  }

  claim if before.is_tree(old_root) { leads_away_from(graph.links, result) }
  claim identical(graph.names, before.names)
  claim every link in graph.links {
    any kept in before.links { identical(link, kept) }
  }

  if not graph.names[old_root].is_empty() or graph.links_at(old_root).size != 1 { return old_root }

  places = graph.hang_from(old_root)
  fork = places.find_where(place => place.children.count() != 1) else panic("a tree has a leaf")
  stem = Set.of(places[..fork].map(place => place.node))
  graph.links.retain(link => not stem.has(link.a) and not stem.has(link.b))
  proof if before.is_tree(old_root) {
    divisions.trimming_keeps_species(before, old_root, places, fork, stem, graph.links)
  }

  places[fork].node
}

// An unnamed root with two children is only a point on a branch. If it can be removed, this returns
// the link that's left in its place.
fn remove_old_root(edit graph: Graph, top: Size) -> Size? {
  spec before = old graph

  claim if before.has_no_loop() {
    keeps_leaves(before.links, graph.links) and every node: Size {
      node == top or degree(graph.links, node) == degree(before.links, node)
    }
  }

  claim graph.names == before.names and graph.links.size <= before.links.size
  claim if before.has_no_loop() and leads_away_from(before.links, top) { graph.has_no_loop() }
  claim if before.has_its_ends() { graph.has_its_ends() }
  claim every places: Size {
    if fit_in(before.links, places) { fit_in(graph.links, places) }
  }

  if not graph.names[top].is_empty() { return none }
  [first, second] = graph.links_at(top) else return none
  if surgery.join(edit graph, top, first, second) { first } else { none }
}
