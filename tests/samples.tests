// Generates trees for the other tests.

import random { Rng }
import ../src/tree { Branch, Edge, Node, Tree }

pub fn pick(edit rng: Rng, choices: [Str]) -> Text { choices[rng.below(choices.size)] }

pub fn quoted(name: Str, quote: Str) -> Text { quote + name.replace(quote, quote + quote) + quote }

// Returns the numbers below `size`, in any order.
pub fn shuffled_numbers(edit rng: Rng, size: Size) -> List<Size> {
  var numbers = List<Size>.filled_by(size, number => number)
  rng.shuffle(edit numbers)
  numbers
}

// Runs of 0 and 9 make long carries, and zeros that have to be trimmed.
fn random_digits(edit rng: Rng) -> Text {
  alphabet = pick(edit rng, ["0123456789", "0123456789", "09", "9", "0"])
  var digits = ""
  for _ in 0..rng.between(1, 45) {
    at = rng.below(alphabet.size)
    digits.add(alphabet[at..=at])
  }

  digits
}

fn random_length(edit rng: Rng) -> Text {
  sign = pick(edit rng, ["", "", "", "-", "+"])
  match rng.below(10) {
    0 => ""
    1 => sign + pick(edit rng, ["0", "0.00", "0e9"])
    2..=5 => "{sign}{rng.below(10)}.{rng.below(1000)}"
    else => {
      whole = random_digits(edit rng)
      fraction = random_digits(edit rng)
      mantissa = pick(edit rng, [whole, "{whole}.", ".{fraction}", "{whole}.{fraction}"])
      power = pick(edit rng, ["{rng.below(50)}", "0{rng.below(10)}", "{rng.below(1000)}", "999"])
      exponent = pick(edit rng, ["", "e{power}", "e-{power}", "E+{power}", "E-{power}"])
      "{sign}{mantissa}{exponent}"
    }
  }
}

// There are few scores, so that the two at a root sometimes agree.
fn random_branch(edit rng: Rng) -> Branch {
  Branch {
    length: random_length(edit rng),
    support: pick(edit rng, ["", "", "", "90", "90", "90", "90.0", "0.5/80", `"high" ]`]),
  }
}

// Each node gets a different name, which may need quotes or look like a score.
fn random_name(edit rng: Rng, node: Size) -> Text {
  prefix =
    pick(edit rng, ["n", "n", "n", "Z", "", "1/", "Node1/", "it's ", `"`, "(a:b,[c];", "É\n"])
  "{prefix}{node}"
}

// Any shape can come up, including forks of many children and nodes with just one, and it can be
// numbered in any way.
pub fn random_tree(edit rng: Rng, max_size: Int) -> Tree {
  size = rng.between(2, max_size)
  var tree = Tree { nodes: [Node {}], edges: [], stem: random_branch(edit rng) }
  for child in 1..size {
    tree.nodes.push(Node {})
    tree.edges.push(Edge { parent: rng.below(child), child, branch: random_branch(edit rng) })
  }

  for node in 0..size {
    if children(tree, node).is_empty() or rng.below(5) == 0 {
      tree.nodes[node].name = random_name(edit rng, node)
    }
  }

  renumber(tree, edit rng).tree
}

// `as_drawn` leaves some missing. With `few`, paths tie, and several nodes are often at the
// midpoint.
pub type Lengths = as_drawn | known | few

pub fn set_lengths(edit tree: Tree, lengths: Lengths, edit rng: Rng) {
  for edit edge in tree.edges {
    if lengths is :few {
      edge.branch.length = pick(edit rng, ["0", "0", "0.0", "-1", "1", "1", "1.0", "2"])
    } else if lengths is :known and edge.branch.length == "" {
      edge.branch.length = "1"
    }
  }
}

// The same tree, and the new number of each of its nodes and edges.
pub data Renumbered { tree: Tree, nodes: List<Size>, edges: List<Size> }

// Moving the edges also changes the order of each node's children.
pub fn renumber(tree: Tree, edit rng: Rng) -> Renumbered {
  nodes = shuffled_numbers(edit rng, tree.nodes.size)
  edges = shuffled_numbers(edit rng, tree.edges.size)
  var moved = Tree { ..tree, root: nodes[tree.root] }
  for index, node in tree.nodes { moved.nodes[nodes[index]] = node }
  for index, edge in tree.edges {
    moved.edges[edges[index]] = Edge {
      ..edge,
      parent: nodes[edge.parent],
      child: nodes[edge.child],
    }
  }

  Renumbered { tree: moved, nodes, edges }
}

pub fn children(tree: Tree, node: Size) -> List<Edge> {
  tree.edges.filter(edge => edge.parent == node)
}

pub fn is_species(tree: Tree, node: Size) -> Bool {
  count = tree.edges.count(edge => edge.parent == node)
  count == 0 or (count == 1 and node == tree.root and not tree.nodes[node].name.is_empty())
}

// Returns their names in order.
pub fn species_under(tree: Tree, node: Size) -> List<Text> {
  below = children(tree, node).flat_map(edge => species_under(tree, edge.child))
  (if is_species(tree, node) { below + [tree.nodes[node].name] } else { below }).sorted()
}
