// Turns each of a list of choices into a root for one tree, which may lack some of a group's
// species.

import ./rooting { Root }
import ./tree { Tree, WriteError }

// A `group` is an outgroup that ignores names which aren't species of the tree.
pub type Choice = group(List<Text>) | midpoint

// `choice` is the position of the one that was used, and `ignored` has its ignored names in order.
pub data Rooted { text: Text, choice: Size, ignored: List<Text> }

// `reasons` has one for each choice, in order. So it's empty if there were no choices.
pub data ChoiceError { reasons: List<WriteError> }

ChoiceError is Shown {
  fn text(self) -> Text {
    if @reasons.is_empty() { return "the list of choices is empty" }
    List.filled_by(@reasons.size, index => "choice {index + 1}: {@reasons[index]}").join("; ")
  }
}

// What a choice comes to for one tree. It has no root if the tree has none of its group.
pub data Attempt { root: Root?, ignored: List<Text> = [] }

// The tree's edges have to make a tree.
pub fn Choice.attempt_on(self, tree: Tree) -> Attempt {
  :group(names) = self else return Attempt { root: Root.midpoint }
  species = species_among(tree, names)
  kept = names.filter(name => species.has(name))
  Attempt {
    root: if kept.is_empty() { none } else { Root.outgroup(kept) },
    ignored: names.filter(name => not species.has(name)),
  }
}

// The species are the leaves, and a root that has a name and only one child.
fn species_among(tree: Tree, names: [Text]) -> Set<Str> {
  var child_counts = List.filled(tree.nodes.size, 0)
  for edge in tree.edges { child_counts[edge.parent] += 1 }

  wanted = Set.of(names.map(name => name[..]))
  var found = Set<Str>()
  for index, node in tree.nodes {
    is_species = child_counts[index] == 0
      or (index == tree.root and child_counts[index] == 1 and not node.name.is_empty())

    if is_species and wanted.has(node.name) { found.add(node.name) }
  }

  found
}

// Returns why a choice doesn't fit, given why its root was refused.
pub fn reason_for(refusal: WriteError) -> WriteError {
  if refusal is :root_is_above_all_species { :group_is_all_species } else { refusal }
}
