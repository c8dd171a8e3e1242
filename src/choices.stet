// Turns each of a list of choices into a root for one tree, which may lack some of a group's
// species.

import ./rooting { Root }
import ./tree { Tree, WriteError }

// A `group` is an outgroup that ignores names which aren't species of the tree.
pub type Choice = group(List<Text>) | midpoint

// `choice` is the position of the one that was used, and `ignored` has its ignored names in order.
pub data Rooted { text: Text, choice: Size, ignored: List<Text> }

// `reasons` has one for each choice, in order. So it's empty if there were no choices.
pub data ChoiceError { reasons: List<WriteError> }

ChoiceError is Shown {
  fn text(self) -> Text {
    if @reasons.is_empty() { return "the list of choices is empty" }
    List.filled_by(@reasons.size, index => "choice {index + 1}: {@reasons[index]}").join("; ")
  }
}

// What a choice comes to for one tree. It has no root if the tree has none of its group.
pub data Attempt { root: Root?, ignored: List<Text> = [] }

// The species are the leaves, and a root that has a name and only one child.
pub spec fn has_species(tree: Tree, name: Str) -> Bool {
  any index, node in tree.nodes {
    children = tree.edges.count(edge => edge.parent == index)
    node.name == name and (children == 0 or (children == 1 and index == tree.root and name != ""))
  }
}

// The tree's edges have to make a tree.
pub fn Choice.attempt_on(self, tree: Tree) -> Attempt {
  // A group keeps just the names that are species of the tree, and ignores just the others.
  claim if self is :group(names) {
    kept = names.filter(name => has_species(tree, name))
    result.ignored == names.filter(name => not has_species(tree, name))
      and if kept.size == 0 {
        result.root is none
      } else {
        result.root is some(:outgroup(group)) and group == kept
      }
  }

  claim if self is :midpoint { result.root is some(:midpoint) and result.ignored.size == 0 }

  :group(names) = self else return Attempt { root: Root.midpoint }
  species = species_among(tree, names)
  kept = names.filter(name => species.has(name))
  Attempt {
    root: if kept.is_empty() { none } else { Root.outgroup(kept) },
    ignored: names.filter(name => not species.has(name)),
  }
}

fn species_among(tree: Tree, names: [Text]) -> Set<Str> {
  claim every name in names { result.has(name) == has_species(tree, name) }

  var child_counts = List.filled(tree.nodes.size, 0)
  for done, edge in tree.edges {
    invariant every node in 0..child_counts.size {
      child_counts[node] == tree.edges[..done].count(other => other.parent == node)
    }

    child_counts[edge.parent] += 1
  }

  wanted = Set.of(names.map(name => name[..]))
  var found = Set<Str>()
  for index, node in tree.nodes {
    is_species = child_counts[index] == 0
      or (index == tree.root and child_counts[index] == 1 and not node.name.is_empty())

    if is_species and wanted.has(node.name) { found.add(node.name) }
  }

  found
}

// Returns why a choice doesn't fit, given why its root was refused.
pub fn reason_for(refusal: WriteError) -> WriteError {
  if refusal is :root_is_above_all_species { :group_is_all_species } else { refusal }
}
