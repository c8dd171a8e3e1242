import ../newick
import ../src/labels { InnerLabels }
import ../src/tree { Tree }

pub fn read_one(text: Str, inner_labels: InnerLabels = :detect) -> Tree {
  trees = newick.read_all(text, inner_labels)
  expect trees.size == 1
  trees[0]
}

pub fn names(tree: Tree) -> List<Text> { tree.nodes.map(node => node.name) }

// Returns the score above each node.
pub fn supports(tree: Tree) -> List<Text> {
  [tree.stem.support] + tree.edges.map(edge => edge.branch.support)
}
