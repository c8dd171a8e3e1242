// A tree as callers see it. A node's or an edge's number is its position in its list.

// A species or an ancestor. `name` is empty if it has none. `comments` are those that came before
// the colon, without their brackets.
pub data Node { name: Text = "", comments: List<Text> = [] }

// What's known about an edge. `length` is a decimal number and `support` is the confidence score.
// Each is exactly as it was written, or empty if there's none. `comments` came after the colon.
pub data Branch { length: Text = "", support: Text = "", comments: List<Text> = [] }

pub data Edge { parent: Size, child: Size, branch: Branch = Branch {} }

// In a tree that was read, node 0 is the root, a parent comes before its children, and edge `i`
// leads to node `i + 1`. `stem` is the branch above the root, and `comments` came before the tree.
pub data Tree {
  name: Text = "",
  nodes: List<Node>,
  edges: List<Edge>,
  root: Size = 0,
  stem: Branch = Branch {},
  comments: List<Text> = [],
}

// Returns the branch above a node, in a tree that's numbered as it was read.
pub fn Tree.branch_above(self, node: Size) -> edit Branch {
  if node == 0 { @stem } else { @edges[node - 1].branch }
}

// Why a tree can't be written. The last two are only reasons why a choice doesn't fit.
pub type WriteError =
  | not_a_tree
  | bad_length(Text)
  | no_such_node(Size)
  | no_such_edge(Size)
  | no_such_species(Text)
  | outgroup_is_not_a_branch
  | root_is_a_species
  | root_is_above_all_species
  | missing_length
  | no_species_are_apart
  | midpoint_is_ambiguous(Text)
  | none_of_the_group
  | group_is_all_species

WriteError is Shown {
  fn text(self) -> Text {
    match self {
      :not_a_tree => "the edges don't lead from the root to each node exactly once"
      :bad_length(length) => "the length '{length}' isn't a decimal with an exponent of at most 999"
      :no_such_node(node) => "the tree has no node {node}"
      :no_such_edge(edge) => "the tree has no edge {edge}"
      :no_such_species(name) => "the tree has no species '{name}'"
      :outgroup_is_not_a_branch => "no branch divides the outgroup from the other species"
      :root_is_a_species => "that node is a species, so choose the edge that leads to it"
      :root_is_above_all_species => "that root would have all the species on one side"
      :missing_length => "a length is missing, so the tree has no midpoint"
      :no_species_are_apart => "no two species are more than 0 apart, so the tree has no midpoint"
      :midpoint_is_ambiguous(name) =>
        "several nodes are at the midpoint, and the species named '{name}' lead to different ones"
      :none_of_the_group => "the tree has none of the group"
      :group_is_all_species => "the group is all of the species"
    }
  }
}
