import ../newick
import ../src/tree { Tree }

pub fn read_one(text: Str) -> Tree {
  trees = newick.read_all(text)
  expect trees.size == 1
  trees[0]
}

pub fn names(tree: Tree) -> List<Text> { tree.nodes.map(node => node.name) }
