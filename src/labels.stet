// Decides whether each label is a species, an inner node's name or the score of the branch above.
// Newick writes all of them in the same place, and a score that's taken for a name ends up on the
// wrong branch after rerooting.

import ./annotations
import ./decimal
import ./errors { error_at }
import ./parser { Parsed }
import ./scores { Meaning }
import ./tables { Tables }
import ./tree { Tree }
import ./words { Word }

// How to read the labels of inner nodes. `detect` works it out for each tree. With `scores`, a
// label belongs to its branch whatever it looks like.
pub type InnerLabels = detect | names | scores

// Returns the tree with its names and scores.
pub fn apply(take parsed: Parsed, tables: Tables, requested: InnerLabels) -> Tree {
  proved require parsed.is_numbered()

  is_species = species_flags(parsed, tables, requested)
  tables.name_species(edit parsed.labels, is_species)

  Parsed { tree: unlabeled, labels } = take parsed
  inner_labels = if requested is :detect { detect(labels, is_species) } else { requested }

  var tree = unlabeled
  for node, label in labels {
    comments = tree.nodes[node].comments + tree.branch_above(node).comments
    stated = annotations.stated_support(comments)
    meaning = match if is_species[node] { InnerLabels.names } else { inner_labels } {
      :names => Meaning { name: label.text }
      :scores => Meaning { support: label.text }
      // This is how the library writes a name that looks like a score.
      :detect if label.is_quoted and stated is not none => Meaning { name: label.text }
      :detect => scores.meaning_of(label.text, label.is_quoted)
    }

    // Other programs also score the root and each species, which says nothing about the tree.
    is_inner_branch = node != 0 and not is_species[node]
    tree.nodes[node].name = meaning.name
    tree.branch_above(node).support = if not meaning.support.is_empty() {
      meaning.support
    } else if stated is some(support) {
      support
    } else if is_inner_branch {
      annotations.other_support(comments) else ""
    } else {
      ""
    }
  }

  tree
}

// Returns which nodes are species. Those are the leaves, and a root that has a name and only one
// child, which is how Newick writes a tree that's rooted on a species.
fn species_flags(parsed: Parsed, tables: Tables, requested: InnerLabels) -> List<Bool> {
  proved require parsed.is_numbered()
  claim result.size == parsed.labels.size

  var is_species = List.filled(parsed.labels.size, true)
  for edge in parsed.tree.edges { is_species[edge.parent] = false }

  root = parsed.labels[0]
  if not root.text.is_empty() and parsed.tree.edges.count(edge => edge.parent == 0) == 1 {
    var leaves = List<Str>()
    for node, label in parsed.labels {
      if is_species[node] { leaves.push(label.text) }
    }

    is_species[0] = names_a_species(root, leaves, tables, requested)
  }

  is_species
}

// Judges the label of a root that has one child. A number there is a score, unless some species are
// numbered too and no leaf has that one. With `scores`, only a table can show that they are.
fn names_a_species(root: Word, leaves: [Str], tables: Tables, requested: InnerLabels) -> Bool {
  if requested is :names or root.is_quoted or not scores.is_score(root.text) { return true }
  if not tables.is_empty() {
    species = tables.fit(root.text)?.name else return false
    return not leaves.any(leaf => tables.fit(leaf)?.name == species)
  }

  if requested is :scores or leaves.has(root.text) { return false }

  is_whole = decimal.is_whole_number(root.text)
  leaves.any(leaf => scores.is_score(leaf) and decimal.is_whole_number(leaf) == is_whole)
}

// Scores are usually percentages or probabilities.
const highest_usual_score = 100

// Whole numbers may be the nodes' own numbers. The sign of that is that every inner node has a
// different one, even the root, which has no branch to score. Returns `detect` if each label can be
// judged by its spelling.
fn detect(labels: [Word], is_species: [Bool]) -> InnerLabels {
  if is_species[0] { return :detect }

  var numbers = Set<Int>()
  for node, label in labels {
    if is_species[node] { continue }
    number = plain_number(label) else return :detect
    if numbers.has(number) { return :detect }
    numbers.add(number)
  }

  // Programs count from 0 or 1, or carry on from the species.
  species_count = labels.size - numbers.size
  for first in [0, 1, species_count, species_count + 1] {
    if numbers.all(number => first <= number < first + numbers.size) { return :names }
  }

  // These could be ids from a database, or counts from 1,000 replicates.
  if numbers.any(number => number > highest_usual_score) {
    fail error_at(labels[0].offset, :ambiguous_labels)
  }

  :detect
}

fn plain_number(label: Word) -> Int? {
  if label.is_quoted or not decimal.is_whole_number(label.text) { return none }
  label.text.to_int()
}
