// Checks the standard order on generated trees, from every root.

import random { Rng }
import ../newick
import ../src/rooting { Root }
import ../src/tree { Branch, Edge, Tree }
import ../src/writer { RootScore }
import ./helpers { expect_score_once, read_one }
import ./samples { Lengths, children, random_tree, species_under }

fn shuffled_text(tree: Tree, node: Size, above: Branch, edit rng: Rng) -> Text {
  var parts = List<Text>()
  for edge in children(tree, node) {
    parts.push(shuffled_text(tree, edge.child, edge.branch, edit rng))
  }

  rng.shuffle(edit parts)
  group = if parts.is_empty() { "" } else { "({parts.join(",")})" }
  name = tree.nodes[node].name.replace("'", "''")
  support = above.support.replace(`"`, `""`)
  length = if above.length == "" { "" } else { ":{above.length}" }
  "{group}'{name}'[&support=\"{support}\"]{length}"
}

// The text is given both without score once and with it.
fn text_or_refusal(tree: Tree, root: Root) -> List<Text> {
  RootScore.all.map(root_score => newick.write(tree, root, root_score) catch e { "{e}" })
}

// With names repeated and little else to go by, subtrees only differ far down.
type Likeness = distinct | alike | near_twins

fn tree_with(likeness: Likeness, edit rng: Rng) -> Tree {
  var tree = random_tree(edit rng, if likeness is :near_twins { 8 } else { 25 })
  if likeness is :distinct { return tree }

  for edit node in tree.nodes {
    node.name = if rng.below(8) == 0 { "n1" } else { "" }
  }

  for edit edge in tree.edges {
    if rng.below(8) != 0 { edge.branch = Branch {} }
  }

  if likeness is :alike { tree } else { near_twins(tree, edit rng) }
}

// Adds three copies of a tree under its root, each with one length changed.
fn near_twins(tree: Tree, edit rng: Rng) -> Tree {
  var twins = tree
  for _ in 0..3 {
    first = twins.nodes.size
    var edges = tree.edges.map(edge => Edge {
      ..edge,
      parent: first + edge.parent,
      child: first + edge.child,
    })

    edges[rng.below(edges.size)].branch.length = "{rng.below(2)}"
    twins.nodes.extend(tree.nodes)
    twins.edges.append(edges)
    twins.edges.push(Edge { parent: tree.root, child: first + tree.root })
  }

  twins
}

// Returns each species, and each side of each edge.
fn outgroups(tree: Tree) -> Set<List<Text>> {
  all = species_under(tree, tree.root)
  var groups = Set<List<Text>>()
  for name in all { groups.add([name]) }
  for edge in tree.edges {
    below = species_under(tree, edge.child)
    groups.add(below)
    groups.add(all.filter(name => not below.has(name)))
  }

  groups
}

test "the order of children in a text makes no difference" (seed: u32, likeness: Likeness) {
  var rng = random.new(seed)
  tree = tree_with(likeness, edit rng)
  shuffled = read_one("{shuffled_text(tree, tree.root, tree.stem, edit rng)};")
  expect newick.write(shuffled, :as_given) == newick.write(tree, :as_given)
  expect newick.write(shuffled, :as_given, :once) == newick.write(tree, :as_given, :once)

  for group in outgroups(tree) {
    expect text_or_refusal(shuffled, :outgroup(group.reversed()))
      == text_or_refusal(tree, :outgroup(group))
  }
}

test "the order of nodes and edges makes no difference" (seed: u32, likeness: Likeness) {
  var rng = random.new(seed)
  tree = tree_with(likeness, edit rng)
  moved = samples.renumber(tree, edit rng)

  for node, new_node in moved.nodes {
    expect text_or_refusal(moved.tree, :node(new_node)) == text_or_refusal(tree, :node(node))
  }

  for edge, new_edge in moved.edges {
    expect text_or_refusal(moved.tree, :edge(new_edge)) == text_or_refusal(tree, :edge(edge))
  }
}

test "no order makes a difference to the midpoint, or to its refusal" (
  seed: u32,
  likeness: Likeness,
  lengths: Lengths,
) {
  var rng = random.new(seed)
  var tree = tree_with(likeness, edit rng)
  samples.set_lengths(edit tree, lengths, edit rng)
  shuffled = read_one("{shuffled_text(tree, tree.root, tree.stem, edit rng)};")
  for other in [shuffled, samples.renumber(tree, edit rng).tree] {
    expect text_or_refusal(other, :midpoint) == text_or_refusal(tree, :midpoint)
  }
}

test "children are in the order of their first species" (seed: u32, likeness: Likeness) {
  var rng = random.new(seed)
  tree = tree_with(likeness, edit rng)
  var roots: List<Root> = [:as_given]
  for index, edge in tree.edges { roots += [:edge(index), :node(edge.child)] }

  for root in roots {
    // model.tests checks which roots are refused.
    text = newick.write(tree, root) catch :root_is_a_species | :root_is_above_all_species {
      continue
    }

    written = read_one(text)
    expect_score_once(read_one(newick.write(tree, root, :once)), written)
    for node in 0..written.nodes.size {
      expect children(written, node).map(edge => species_under(written, edge.child)[0]).is_sorted()
    }
  }
}

// A sort may work another way once its list is long.
test "a wide fork has a standard order" (seed: u32) {
  var rng = random.new(seed)
  parts = List.filled_by(200, index => "(A,(B,C:{100 + index / 2}))")
  shuffled = samples.shuffled_numbers(edit rng, parts.size).map(index => parts[index])
  expect newick.write(read_one("({shuffled.join(",")});"), :as_given) == "({parts.join(",")});"
}
