// Checks the spec's three rules on generated trees, from every root. The model is slow and plain:
// it works out distances and divisions from their definitions, with arithmetic of its own.

import random { Rng }
import ../newick
import ../src/rooting { Root }
import ../src/tree { Branch, Edge, Node, Tree, WriteError }
import ./helpers { read_one }

type Length = Decimal(6)

// Any shape can come up, including forks of many children and nodes with just one. There are few
// scores, so that the two at a root sometimes agree.
fn random_tree(edit rng: Rng, max_size: Int) -> Tree {
  size = rng.between(2, max_size)
  var tree = Tree { nodes: [Node {}], edges: [] }
  for child in 1..size {
    length = match rng.below(10) {
      0 => ""
      1 => "0"
      else => Length.units(rng.between(-100, 9999) * 1000).text()
    }

    support = ["", "", "90", "90", "0.5/80"][rng.below(5)]
    tree.nodes.push(Node {})
    tree.edges.push(Edge { parent: rng.below(child), child, branch: Branch { length, support } })
  }

  for node in 0..size {
    if children(tree, node).is_empty() or rng.below(5) == 0 { tree.nodes[node].name = "n{node}" }
  }

  tree
}

fn children(tree: Tree, node: Size) -> List<Edge> { tree.edges.filter(edge => edge.parent == node) }

fn is_species(tree: Tree, node: Size) -> Bool {
  count = children(tree, node).size
  count == 0 or (count == 1 and node == tree.root and not tree.nodes[node].name.is_empty())
}

fn species_under(tree: Tree, node: Size) -> List<Text> {
  below = children(tree, node).flat_map(edge => species_under(tree, edge.child))
  (if is_species(tree, node) { below + [tree.nodes[node].name] } else { below }).sorted()
}

// An edge, known by the species on its side away from the first species.
data Division { side: List<Text>, branch: Branch }

fn far_side(all: [Text], group: [Text]) -> List<Text> {
  all.filter(name => group.has(name) != group.has(all[0]))
}

// Leaves out edges that have all the species on one side.
fn divisions(tree: Tree) -> List<Division> {
  all = species_under(tree, tree.root)
  tree.edges
    .map(edge => Division {
      side: far_side(all, species_under(tree, edge.child)),
      branch: edge.branch,
    })
    .filter(division => not division.side.is_empty())
}

data Distance { known: Length, has_gap: Bool }

// The path between two species is made of the edges that divide them.
fn distances(tree: Tree) -> Map<(Text, Text), Distance> {
  all = species_under(tree, tree.root)
  edges = divisions(tree)
  var found = Map<(Text, Text), Distance>()
  for index, a in all {
    for b in all[..index] {
      path =
        edges.filter(edge => edge.side.has(a) != edge.side.has(b)).map(edge => edge.branch.length)
      known = path
        .filter(length => length != "")
        .sum(length => Length.read(length) else panic("{length}"))
      found[(a, b)] = Distance { known, has_gap: path.has("") }
    }
  }

  found
}

fn scored_divisions(tree: Tree) -> Set<(List<Text>, Text)> {
  scored = divisions(tree).filter(division => division.branch.support != "")
  Set.of(scored.map(division => (division.side, division.branch.support)))
}

// Returns the tree that was written, once it's been found to say what the original does.
fn checked_rerooting(tree: Tree, root: Root) -> Tree {
  text = newick.write(tree, root)
  written = read_one(text)
  expect species_under(written, 0) == species_under(tree, 0)
  expect distances(written) == distances(tree)
  expect scored_divisions(written) == scored_divisions(tree)
  expect Set.of(divisions(written).map(d => d.side)) == Set.of(divisions(tree).map(d => d.side))
  expect newick.write(written, :as_given) == text
  written
}

// Returns the division that each of a node's edges makes.
fn sides_at(tree: Tree, node: Size) -> List<List<Text>> {
  all = species_under(tree, 0)
  tree.edges
    .filter(edge => edge.parent == node or edge.child == node)
    .map(edge => far_side(all, species_under(tree, edge.child)))
    .filter(side => not side.is_empty())
    .sorted()
}

test "rerooting at any node keeps distances and scores" (seed: u32) {
  var rng = random.new(seed)
  tree = random_tree(edit rng, 10)
  _ = checked_rerooting(tree, :as_given)

  for node in 1..tree.nodes.size {
    if is_species(tree, node) {
      expect newick.write(tree, :node(node)) fails WriteError.root_is_a_species
    } else if sides_at(tree, node).is_empty() {
      expect newick.write(tree, :node(node)) fails WriteError.root_is_above_all_species
    } else {
      written = checked_rerooting(tree, :node(node))
      expect sides_at(written, 0) == sides_at(tree, node)
      expect written.nodes[0].name == tree.nodes[node].name
    }
  }
}

test "rerooting on any edge keeps distances and scores" (seed: u32) {
  var rng = random.new(seed)
  tree = random_tree(edit rng, 10)
  all = species_under(tree, 0)

  for index, edge in tree.edges {
    side = far_side(all, species_under(tree, edge.child))
    if side.is_empty() {
      expect newick.write(tree, :edge(index)) fails WriteError.root_is_above_all_species
    } else {
      expect sides_at(checked_rerooting(tree, :edge(index)), 0) == [side, side]
    }
  }
}

test "any species that a branch divides from the rest are an outgroup" (seed: u32) {
  var rng = random.new(seed)
  tree = random_tree(edit rng, 9)
  all = species_under(tree, 0)
  sides = divisions(tree).map(division => division.side)

  for mask in 1..(1 << all.size) - 1 {
    group = all.filter(name => all.find(name) is some(index) and (mask >> index) % 2 == 1)
    side = far_side(all, group)
    if sides.has(side) {
      expect sides_at(checked_rerooting(tree, :outgroup(group)), 0) == [side, side]
    } else {
      expect newick.write(tree, :outgroup(group)) fails WriteError.outgroup_is_not_a_branch
    }
  }
}

fn shuffled_text(tree: Tree, node: Size, edit rng: Rng) -> Text {
  var parts = List<Text>()
  for edge in children(tree, node) {
    length = if edge.branch.length == "" { "" } else { ":{edge.branch.length}" }
    parts.push(
      "{shuffled_text(tree, edge.child, edit rng)}[&support={edge.branch.support}]{length}"
    )
  }

  rng.shuffle(edit parts)
  name = "'{tree.nodes[node].name}'"
  if parts.is_empty() { name } else { "({parts.join(",")}){name}" }
}

fn text_or_refusal(tree: Tree, root: Root) -> Text {
  newick.write(tree, root) catch e { "{e}" }
}

test "the order of children makes no difference" (seed: u32, are_alike: Bool) {
  var rng = random.new(seed), tree = random_tree(edit rng, 25)

  // With names repeated and little else to go by, subtrees only differ far down.
  if are_alike {
    for edit node in tree.nodes {
      node.name = if rng.below(8) == 0 { "n1" } else { "" }
    }

    for edit edge in tree.edges {
      if rng.below(8) != 0 { edge.branch = Branch {} }
    }
  }

  shuffled = read_one("{shuffled_text(tree, 0, edit rng)};")
  expect newick.write(shuffled, :as_given) == newick.write(tree, :as_given)
  for name in species_under(tree, 0) {
    expect text_or_refusal(shuffled, :outgroup([name])) == text_or_refusal(tree, :outgroup([name]))
  }
}
