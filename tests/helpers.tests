import ../newick
import ../src/errors { Problem, ReadError }
import ../src/labels { InnerLabels }
import ../src/tree { Tree }

pub fn read_one(text: Str, inner_labels: InnerLabels = :detect) -> Tree {
  trees = newick.read_all(text, inner_labels)
  expect trees.size == 1
  trees[0]
}

// Returns the standard text of each tree, from its own root.
pub fn standard_texts(text: Str) -> List<Text> {
  newick.read_all(text, :detect).map(tree => newick.write(tree, :as_given))
}

pub fn names(tree: Tree) -> List<Text> { tree.nodes.map(node => node.name) }

// Returns the score above each node.
pub fn supports(tree: Tree) -> List<Text> {
  [tree.stem.support] + tree.edges.map(edge => edge.branch.support)
}

// Returns a text's lines as an editor shows them, which is without any byte-order mark.
pub fn shown_lines(text: Str) -> List<Text> {
  shown = text.replace("\r\n", "\n").replace("\r", "\n")
  shown.split('\n').map(line => line.replace("\u{feff}", ""))
}

// Returns the error for a problem just after `before`.
pub fn error_after(before: Str, problem: Problem) -> ReadError {
  lines = shown_lines(before)
  ReadError { problem, line: lines.size, column: lines[lines.size - 1].char_count() + 1 }
}

// Expects the text `before` + `after` to be refused where `after` begins.
pub fn expect_refusal(
  before: Str,
  after: [u8],
  problem: Problem,
  inner_labels: InnerLabels = :detect,
) {
  expect newick.read_all(concat([before, after]), inner_labels) fails ReadError(error)
    and error == error_after(before, problem)
}

// A plain model of score once. `as_is` was read from the text that's written without the option.
// Nodes are numbered in the order of their text, so this compares the order of children too.
pub fn expect_score_once(once: Tree, as_is: Tree) {
  var expected = supports(as_is)
  if as_is.edges.filter(edge => edge.parent == 0) is [first, second] {
    scores = Set.of([first.branch.support, second.branch.support].filter(score => score != ""))
    if scores.keys() is [score] {
      expected[first.child] = score
      expected[second.child] = ""
    }
  }

  expect supports(once) == expected
  expect names(once) == names(as_is) and once.stem.length == as_is.stem.length
  expect once.edges.map(edge => (edge.parent, edge.branch.length))
    == as_is.edges.map(edge => (edge.parent, edge.branch.length))
}
