// Reads one tree after another from a text, which is either plain Newick or a NEXUS file.

import scan { Scanner }
import ./decimal
import ./errors
import ./gaps
import ./labels { InnerLabels }
import ./nexus
import ./parser { Parsed }
import ./scores
import ./sources { Source }
import ./tree { Tree }
import ./words { Word }

pub type Reader {
  source: read Source,
  input: Scanner,
  inner_labels: InnerLabels,
  nexus: nexus.File? = none,  // This is none until a NEXUS header has been seen.
}

pub fn Reader.new(source: Source, inner_labels: InnerLabels) -> Reader {
  Reader { source, input: scan.new(source.text()), inner_labels }
}

pub spec fn Reader.unread(self) -> Int { @input.rest.size }

// Returns none at the end of the text.
pub fn Reader.next_tree(edit self) -> Tree? {
  claim if succeeds and result is not none { @unread() < (old self).unread() }

  found = @read_tree() catch damage { fail @source.error_for(damage) }
  if @source.bad_byte_before(@input.offset()) is some(error) { fail error }
  found
}

fn Reader.read_tree(edit self) -> Tree? {
  var comments = List<Text>()
  name = try @find_tree(edit comments)
  var parsed = parser.parse(edit @input, if @nexus is none { :plain } else { :nexus })
  is_species = @species_flags(parsed)
  if @nexus is some(file) {
    nexus.check_root_label(parsed.labels[0], @input.text)
    file.tables.name_species(edit parsed.labels, is_species)
  }

  Tree { ..labels.apply(parsed, is_species, @inner_labels), name, comments }
}

// Reads up to the start of the next tree, and returns its name.
fn Reader.find_tree(edit self, edit comments: List<Text>) -> Text? {
  claim if succeeds and result is not none { gaps.can_begin_tree(@input) }

  if @nexus is none {
    gaps.skip_blanks(edit @input, edit comments)
    while @input.eat(";") or @input.eat(errors.byte_order_mark) {
      gaps.skip_blanks(edit @input, edit comments)
    }

    if words.is_at_header(@input) { @nexus = nexus.File.new() }
  }

  if edit @nexus is some(file) { return file.find_tree(edit @input, edit comments) }
  if @input.is_at_end() { none } else { "" }
}

// Returns which nodes are species. Those are the leaves, and a root that has a name and only one
// child, which is how Newick writes a tree that's rooted on a species.
fn Reader.species_flags(self, parsed: Parsed) -> List<Bool> {
  proved require parsed.is_numbered()
  claim result.size == parsed.labels.size

  var is_species = List.filled(parsed.labels.size, true)
  for edge in parsed.tree.edges { is_species[edge.parent] = false }

  root = parsed.labels[0]
  if not root.text.is_empty() and parsed.tree.edges.count(edge => edge.parent == 0) == 1 {
    var leaves = List<Str>()
    for node, label in parsed.labels {
      if is_species[node] { leaves.push(label.text) }
    }

    is_species[0] = @names_a_species(root, leaves)
  }

  is_species
}

// Judges the label of a root that has one child. A number there is a score, unless the species are
// numbered too and no leaf has that one. With `scores`, only a table can show that they are.
fn Reader.names_a_species(self, root: Word, leaves: [Str]) -> Bool {
  if @inner_labels is :names or root.is_quoted or not scores.is_score(root.text) { return true }
  if @nexus is some(file) and not file.tables.is_empty() {
    species = file.tables.fit(root.text)?.name else return false
    return not leaves.any(leaf => file.tables.fit(leaf)?.name == species)
  }

  if @inner_labels is :scores or leaves.has(root.text) { return false }

  is_whole = decimal.is_whole_number(root.text)
  leaves.any(leaf => scores.is_score(leaf) and decimal.is_whole_number(leaf) == is_whole)
}
