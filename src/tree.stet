// A tree as callers see it. A node's or an edge's number is its position in its list.

// A species or an ancestor. `name` is empty if it has none. `comments` are those that came before
// the colon, without their brackets.
pub data Node { name: Text = "", comments: List<Text> = [] }

// What's known about an edge. `length` is a decimal number and `support` is the confidence score.
// Each is exactly as it was written, or empty if there's none. `comments` came after the colon.
pub data Branch { length: Text = "", support: Text = "", comments: List<Text> = [] }

pub data Edge { parent: Size, child: Size, branch: Branch = Branch {} }

// In a tree that was read, node 0 is the root, a parent comes before its children, and edge `i`
// leads to node `i + 1`. `stem` is the branch above the root, and `comments` came before the tree.
pub data Tree {
  name: Text = "",
  nodes: List<Node>,
  edges: List<Edge>,
  root: Size = 0,
  stem: Branch = Branch {},
  comments: List<Text> = [],
}

// Returns the branch above a node, in a tree that's numbered as it was read.
pub fn Tree.branch_above(self, node: Size) -> edit Branch {
  if node == 0 { @stem } else { @edges[node - 1].branch }
}
