// Checks distances and scores on generated trees, from every root. The model is slow and plain:
// it works out distances and divisions from their definitions, with arithmetic of its own.

import big
import random
import ../newick
import ../src/rooting { Root }
import ../src/tree { Branch, Tree, WriteError }
import ./helpers { expect_score_once, read_one }
import ./samples { Lengths, children, is_species, random_tree, species_under }

// This is enough for half of any generated length.
const places = 1050

// Returns the length times 10^`places`, by moving its decimal point.
fn scaled(length: Str) -> big.Integer? {
  if length == "" { return none }

  lower = length.lower_ascii()
  (mantissa, exponent) = lower.trim_prefix("+").cut('e')
  (whole, after_point) = mantissa.cut('.')
  fraction = after_point else ""
  power = (exponent else "0").to_int() else panic("{length}")
  zeros = "0".repeat(places + power - fraction.size)
  big.Integer.parse_decimal("{whole}{fraction}{zeros}") else panic("{length}")
}

// An edge, known by the species on its side away from the first species.
data Division { side: List<Text>, branch: Branch }

fn far_side(all: [Text], group: [Text]) -> List<Text> {
  all.filter(name => group.has(name) != group.has(all[0]))
}

// Leaves out edges that have all the species on one side.
fn divisions(tree: Tree) -> List<Division> {
  all = species_under(tree, tree.root)
  tree.edges
    .map(edge => Division {
      side: far_side(all, species_under(tree, edge.child)),
      branch: edge.branch,
    })
    .filter(division => not division.side.is_empty())
}

data Distance { known: big.Integer, has_gap: Bool }

// The path between two species is made of the edges that divide them.
fn distances(tree: Tree) -> Map<(Text, Text), Distance> {
  all = species_under(tree, tree.root)
  edges = divisions(tree).map(edge => (edge.side, scaled(edge.branch.length)))
  var found = Map<(Text, Text), Distance>()
  for index, a in all {
    for b in all[..index] {
      var distance = Distance { known: big.Integer.from_int(0), has_gap: false }
      for (side, length) in edges {
        if side.has(a) == side.has(b) { continue }
        match length {
          some(known) => distance.known = distance.known.add(known)
          none => distance.has_gap = true
        }
      }

      found[(a, b)] = distance
    }
  }

  found
}

fn scored_divisions(tree: Tree) -> Set<(List<Text>, Text)> {
  scored = divisions(tree).filter(division => division.branch.support != "")
  Set.of(scored.map(division => (division.side, division.branch.support)))
}

// Returns each named node, with the divisions around it. Those above the first fork have none.
fn named_nodes(tree: Tree) -> Map<Text, List<List<Text>>> {
  var found = Map<Text, List<List<Text>>>()
  for index, node in tree.nodes {
    if node.name != "" { found[node.name] = sides_at(tree, index) }
  }

  found.retain((_, sides) => not sides.is_empty())
  found
}

// Returns the tree that was written, once it's been found to say what the original does.
fn checked_rerooting(tree: Tree, root: Root) -> Tree {
  text = newick.write(tree, root)
  written = read_one(text)
  expect species_under(written, 0) == species_under(tree, tree.root)
  expect named_nodes(written) == named_nodes(tree)
  expect distances(written) == distances(tree)
  expect scored_divisions(written) == scored_divisions(tree)
  expect Set.of(divisions(written).map(d => d.side)) == Set.of(divisions(tree).map(d => d.side))
  expect newick.write(written, :as_given) == text

  once = read_one(newick.write(tree, root, :once))
  expect_score_once(once, written)
  expect scored_divisions(once) == scored_divisions(tree)

  // An outgroup can lead back to the old root, which is the only one that has the stem.
  expect written.stem == Branch {} or text == newick.write(tree, :as_given)
  written
}

// Returns the division that each of a node's edges makes.
fn sides_at(tree: Tree, node: Size) -> List<List<Text>> {
  all = species_under(tree, tree.root)
  tree.edges
    .filter(edge => edge.parent == node or edge.child == node)
    .map(edge => far_side(all, species_under(tree, edge.child)))
    .filter(side => not side.is_empty())
    .sorted()
}

test "rerooting at any node keeps distances and scores" (seed: u32) {
  var rng = random.new(seed)
  tree = random_tree(edit rng, 10)
  as_given = checked_rerooting(tree, :as_given)
  expect as_given.stem.support == tree.stem.support
  expect scaled(as_given.stem.length) == scaled(tree.stem.length)

  for node in 0..tree.nodes.size {
    if node == tree.root {
      expect checked_rerooting(tree, :node(node)) == as_given
    } else if is_species(tree, node) {
      expect newick.write(tree, :node(node)) fails WriteError.root_is_a_species
    } else if sides_at(tree, node).is_empty() {
      expect newick.write(tree, :node(node)) fails WriteError.root_is_above_all_species
    } else {
      written = checked_rerooting(tree, :node(node))
      expect sides_at(written, 0) == sides_at(tree, node)
      expect written.nodes[0].name == tree.nodes[node].name
    }
  }
}

// An unnamed old root's two edges may count as one. rooting.tests checks when they do.
fn may_be_joined(tree: Tree, edge: Size) -> Bool {
  parent = tree.edges[edge].parent
  tree.nodes[parent].name == ""
    and children(tree, parent).size == 2
    and species_under(tree, parent) == species_under(tree, tree.root)
}

test "rerooting on any edge keeps distances and scores" (seed: u32) {
  var rng = random.new(seed)
  tree = random_tree(edit rng, 10)
  all = species_under(tree, tree.root)

  for index, edge in tree.edges {
    side = far_side(all, species_under(tree, edge.child))
    if side.is_empty() {
      expect newick.write(tree, :edge(index)) fails WriteError.root_is_above_all_species
      continue
    }

    written = checked_rerooting(tree, :edge(index))
    expect sides_at(written, 0) == [side, side]
    halves = children(written, 0).map(half => scaled(half.branch.length))
    expect halves[0] == halves[1]

    if not may_be_joined(tree, index) {
      expect halves[0].map(half => half.mul_int(2)) == scaled(edge.branch.length)
    }
  }
}

fn edges_dividing(tree: Tree, side: [Text]) -> List<Size> {
  all = species_under(tree, tree.root)
  List<Size>
    .filled_by(tree.edges.size, index => index)
    .filter(index => far_side(all, species_under(tree, tree.edges[index].child)) == side)
}

test "any species that a branch divides from the rest are an outgroup" (seed: u32) {
  var rng = random.new(seed)
  tree = random_tree(edit rng, 9)
  all = species_under(tree, tree.root)
  sides = divisions(tree).map(division => division.side)

  for mask in 1..(1 << all.size) - 1 {
    group = all.filter(name => all.find(name) is some(index) and (mask >> index) % 2 == 1)
    side = far_side(all, group)
    if sides.has(side) {
      written = checked_rerooting(tree, :outgroup(group))
      expect sides_at(written, 0) == [side, side]

      // The root is in the middle of the branch, unless there's a node on it already.
      edges = edges_dividing(tree, side)
      if edges is [only] {
        expect written == read_one(newick.write(tree, :edge(only)))
      } else {
        lost = edges.size - edges_dividing(written, side).size
        expect lost == 0 or (lost == 1 and edges.any(edge => may_be_joined(tree, edge)))
      }
    } else {
      expect newick.write(tree, :outgroup(group)) fails WriteError.outgroup_is_not_a_branch
    }
  }
}

// How far one node is from another, counting negative lengths as 0.
data Reach { length: big.Integer, branches: Int }

fn reaches_from(tree: Tree, start: Size) -> Map<Size, Reach> {
  zero = big.Integer.from_int(0)
  lengths = tree.edges.map(edge => scaled(edge.branch.length) else panic("a length is missing"))
  var found = Map<Size, Reach>()
  found[start] = Reach { length: zero, branches: 0 }
  while found.size < tree.nodes.size {
    for index, edge in tree.edges {
      for (from, to) in [(edge.parent, edge.child), (edge.child, edge.parent)] {
        if found.has(to) { continue }
        near = found.get(from) else continue
        counted = if lengths[index].negative { zero } else { lengths[index] }
        found[to] = Reach { length: near.length.add(counted), branches: near.branches + 1 }
      }
    }
  }

  found
}

fn nodes_where(tree: Tree, is_wanted: fn(Size) -> Bool) -> List<Size> {
  List<Size>.filled_by(tree.nodes.size, node => node).filter(is_wanted)
}

fn species_nodes(tree: Tree) -> List<Size> { nodes_where(tree, node => is_species(tree, node)) }

fn greatest(numbers: [big.Integer]) -> big.Integer {
  numbers.first_where(a => numbers.all(b => a.compare(b) >= 0)) else panic("there are none")
}

// Returns how far a node is from the species that's farthest from it.
fn radius_at(tree: Tree, node: Size) -> big.Integer {
  greatest(reaches_from(tree, node).filter((to, _) => is_species(tree, to)).map((_, r) => r.length))
}

fn diameter(tree: Tree) -> big.Integer {
  greatest(species_nodes(tree).map(species => radius_at(tree, species)))
}

fn nodes_at_midpoint(tree: Tree) -> List<Size> {
  longest = diameter(tree)
  nodes_where(tree, node => {
    not is_species(tree, node) and radius_at(tree, node).mul_int(2) == longest
  })
}

// Returns the nodes at the midpoint that are fewest branches from a species with the first name.
fn nodes_led_to(tree: Tree) -> Set<Size> {
  first_name = species_under(tree, tree.root)[0]
  candidates = nodes_at_midpoint(tree)
  Set.of(
    species_nodes(tree).filter(node => tree.nodes[node].name == first_name).filter_map(node => {
      reaches = reaches_from(tree, node)
      candidates.min_by(candidate => reaches.get(candidate)?.branches else panic("it's a tree"))
    })
  )
}

// Returns the tree without what any new root removes. Its root is a new node on a species' branch.
fn without_old_root(tree: Tree) -> Tree {
  edge = tree.edges.find_where(edge => is_species(tree, edge.child)) else panic("it has a leaf")
  read_one(newick.write(tree, :edge(edge)))
}

test "the midpoint is halfway along the longest path, and keeps distances and scores" (
  seed: u32,
  lengths: Lengths,
) {
  var rng = random.new(seed)
  var tree = random_tree(edit rng, 12)
  samples.set_lengths(edit tree, lengths, edit rng)
  if species_nodes(tree).size == 1 {
    expect newick.write(tree, :midpoint) fails WriteError.no_species_are_apart
    return
  }

  plain = without_old_root(tree)
  if plain.edges.any(edge => edge.branch.length == "") {
    expect newick.write(tree, :midpoint) fails WriteError.missing_length
    return
  }

  longest = diameter(plain)
  if longest.is_zero() {
    expect newick.write(tree, :midpoint) fails WriteError.no_species_are_apart
    return
  }

  // No species is more than half of that from the root, so the farthest two are both exactly half.
  written = checked_rerooting(tree, :midpoint)
  expect diameter(written) == longest and radius_at(written, 0).mul_int(2) == longest
  expect nodes_led_to(written) == Set.of([0])

  // A branch is only cut if no node is at the midpoint.
  is_on_a_node = nodes_at_midpoint(plain).any(node => node != 0)
  expect written.nodes.size == plain.nodes.size - Int(is_on_a_node)
}

test "species that share the first name have to lead to one node at the midpoint" (seed: u32) {
  var rng = random.new(seed)
  var tree = random_tree(edit rng, 14)
  samples.set_lengths(edit tree, :few, edit rng)
  text = newick.write(tree, :midpoint) catch :no_species_are_apart { return }
  var distinct = read_one(text)

  // This name comes before any that's generated.
  renamed = Set.of(species_under(tree, tree.root).filter(_ => rng.below(2) == 0))
  for edit node in tree.nodes {
    if renamed.has(node.name) { node.name = "!" }
  }

  for edit node in distinct.nodes {
    if renamed.has(node.name) { node.name = "!" }
  }

  if nodes_led_to(distinct).size > 1 {
    expect newick.write(tree, :midpoint) fails WriteError(error)
      and error == :midpoint_is_ambiguous("!")
  } else {
    written = read_one(newick.write(tree, :midpoint))
    expect nodes_led_to(written) == Set.of([0]) and written.nodes.size == distinct.nodes.size
  }
}
