// Finds or makes the node that a tree is written from.

import ./graph { Graph }
import ./surgery
import ./tree { Edge, Tree, WriteError }

// Where to write a tree from: its own root, one of its inner nodes, or the middle of an edge.
pub type Root = as_given | node(Size) | edge(Size)

// Returns the chosen root's node. `graph` starts as the graph of `tree`.
pub fn place(edit graph: Graph, tree: Tree, root: Root) -> Size {
  match root {
    :as_given => tree.root
    :node(node) => at_node(edit graph, tree.root, node)
    :edge(index) => {
      edge = tree.edges.get(index) else fail WriteError.no_such_edge(index)
      on_edge(edit graph, tree.root, edge)
    }
  }
}

fn at_node(edit graph: Graph, old_root: Size, node: Size) -> Size {
  if node >= graph.names.size { fail WriteError.no_such_node(node) }
  if node == old_root { return node }

  // Most programs would no longer see a species that had become the root.
  if graph.links_at(node).size == 1 { fail WriteError.root_is_a_species }

  top = trim_stem(edit graph, old_root)
  if graph.links_at(node).is_empty() { fail WriteError.root_is_above_all_species }
  if top != node { _ = remove_old_root(edit graph, top) }
  node
}

fn on_edge(edit graph: Graph, old_root: Size, edge: Edge) -> Size {
  top = trim_stem(edit graph, old_root)
  if graph.links_at(edge.parent).is_empty() { fail WriteError.root_is_above_all_species }

  // The two edges of the old root count as one, so it makes no difference which was chosen.
  link = if remove_old_root(edit graph, top) is some(joined) and edge.parent == top {
    joined
  } else {
    graph.links.find_where(link => link.a == edge.parent and link.b == edge.child)
      else panic("the other links are as the tree gave them")
  }

  surgery.split(edit graph, link)
}

// Removes an unnamed root that has one child, and whatever else is above the first fork, since that
// would become a new leaf. Returns the highest node that's left.
fn trim_stem(edit graph: Graph, old_root: Size) -> Size {
  if not graph.names[old_root].is_empty() or graph.links_at(old_root).size != 1 { return old_root }

  places = graph.hang_from(old_root)
  fork = places.find_where(place => place.children.count() != 1) else panic("a tree has a leaf")
  stem = Set.of(places[..fork].map(place => place.node))
  graph.links.retain(link => not stem.has(link.a) and not stem.has(link.b))
  places[fork].node
}

// An unnamed root with two children is only a point on a branch. If it can be removed, this returns
// the link that's left in its place.
fn remove_old_root(edit graph: Graph, top: Size) -> Size? {
  if not graph.names[top].is_empty() { return none }
  [first, second] = graph.links_at(top) else return none
  if surgery.join(edit graph, top, first, second) { first } else { none }
}
