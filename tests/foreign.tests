// Generates trees as other programs write them, with a score as the label of every inner node.

import random { Rng }
import ../newick
import ../src/tree { Branch, Tree }
import ./helpers { read_one }
import ./samples { children, is_species, pick, random_tree }

// No whole number here is small enough to pass for a node's own number.
fn random_score(edit rng: Rng) -> Text {
  number = rng.between(50, 100)
  pick(edit rng, ["{number}", "0.{number}", "1.00", "{number}%", "{number}/100"])
}

// Its root may have one child, and is then sometimes a species.
fn scored_tree(edit rng: Rng) -> Tree {
  var tree = random_tree(edit rng, 8)
  for node in 0..tree.nodes.size {
    tree.nodes[node].name = if is_species(tree, node) { "s{node}" } else { "" }
  }

  tree.stem = Branch {}
  if not is_species(tree, tree.root) { tree.stem.support = random_score(edit rng) }
  for index in 0..tree.edges.size {
    support = if is_species(tree, tree.edges[index].child) { "" } else { random_score(edit rng) }
    tree.edges[index].branch = Branch { support }
  }

  tree
}

// `labels` has the spelling of each node that's a species.
fn spelled(tree: Tree, node: Size, score: Str, labels: [Text]) -> Text {
  parts = children(tree, node).map(edge => spelled(tree, edge.child, edge.branch.support, labels))
  group = if parts.is_empty() { "" } else { "({parts.join(",")})" }
  if is_species(tree, node) { group + labels[node] } else { group + score }
}

// Returns a NEXUS file whose TRANSLATE table gives each species its node's number. The tree has
// some species by that number, and some by name.
fn with_table(tree: Tree, edit rng: Rng) -> Text {
  var entries = List<Text>(), labels = List<Text>()
  for node, name in helpers.names(tree) {
    if name != "" { entries.push("{node} {name}") }
    labels.push(pick(edit rng, ["{node}", name]))
  }

  numbered = spelled(tree, tree.root, tree.stem.support, labels)
  "#NEXUS begin trees; translate {entries.join(",")}; tree t = {numbered};"
}

test "each label is read as the species or the score that it was" (seed: u32) {
  var rng = random.new(seed)
  tree = scored_tree(edit rng)
  plain = "{spelled(tree, tree.root, tree.stem.support, helpers.names(tree))};"
  for text in [plain, with_table(tree, edit rng)] {
    for found in [read_one(text, :detect), read_one(text, :scores)] {
      expect (text, newick.write(found, :as_given)) == (text, newick.write(tree, :as_given))
    }
  }
}

test "a root's score that's also a leaf's number never adds a species" (seed: u32) {
  var rng = random.new(seed)
  var tree = scored_tree(edit rng)
  tree.nodes[tree.root].name = ""
  for leaf in 0..tree.nodes.size {
    if not is_species(tree, leaf) { continue }
    tree.stem.support = "{leaf}"
    text = with_table(tree, edit rng)
    found = read_one(text, :scores)
    expect (text, newick.write(found, :as_given)) == (text, newick.write(tree, :as_given))
  }
}

test "with scores, what the species are called never makes one of a score" (seed: u32) {
  var rng = random.new(seed)
  for _ in 0..10 {
    var tree = scored_tree(edit rng)
    for edit node in tree.nodes {
      if node.name != "" and rng.below(4) != 0 { node.name = random_score(edit rng) }
    }

    // Only its quotes can show that the root is a species.
    var labels = helpers.names(tree)
    labels[tree.root] = samples.quoted(labels[tree.root], pick(edit rng, ["'", `"`]))
    plain = "{spelled(tree, tree.root, tree.stem.support, labels)};"
    for text in [plain, "#NEXUS begin trees; tree t = {plain}"] {
      found = read_one(text, :scores)
      expect (text, newick.write(found, :as_given)) == (text, newick.write(tree, :as_given))
    }
  }
}

// Returns several measures of one branch, joined by slashes or in ASTRAL's brackets.
fn random_measures(edit rng: Rng) -> Text {
  var values = List<Text>()
  for _ in 0..rng.between(1, 3) {
    values.push(pick(edit rng, ["100", "1.2E-4", "", "-", "NA", "nan", "-nan", "NaN"]))
  }

  at = rng.between(0, values.size)
  number = "0.{rng.below(100)}"
  if rng.below(2) == 0 {
    values.insert(at, number)
    return values.join("/")
  }

  var fields = values.map(value => "{pick(edit rng, ["pp2", "q3", "f1", "EN"])}={value}")
  fields.insert(at, "{pick(edit rng, ["pp1", "q1"])}={number}")
  "[{fields.join(";")}]"
}

test "a label with several measures scores its branch, from any root" (seed: u32) {
  var rng = random.new(seed)
  score = random_measures(edit rng)
  moved = read_one(newick.write(read_one("((A,B)'{score}',C,D);"), :node(1)))
  expect helpers.names(moved) == ["", "A", "B", "", "C", "D"]
  expect helpers.supports(moved) == ["", "", "", score, "", ""]
}
