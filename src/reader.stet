// Reads one tree after another from a text, which is either plain Newick or a NEXUS file.

import scan { Scanner }
import ./labels { InnerLabels }
import ./nexus
import ./parser { Parsed }
import ./tokens
import ./tree { Tree }

// `nexus` is none until a NEXUS header has been seen.
pub type Reader { input: Scanner, inner_labels: InnerLabels, nexus: nexus.Reader? = none }

pub fn Reader.new(text: [u8], inner_labels: InnerLabels) -> Reader {
  Reader { input: tokens.start(text), inner_labels }
}

pub spec fn Reader.unread(self) -> Int { @input.rest.size }

// Returns none at the end of the text.
pub fn Reader.next_tree(edit self) -> Tree? {
  claim if succeeds and result is not none { @unread() < (old self).unread() }

  var comments = List<Text>()
  name = try @find_tree(edit comments)
  var parsed = parser.parse(edit @input)
  if @nexus is some(tables) {
    nexus.check_root_label(parsed.labels[0], @input.text)
    name_species(edit parsed, tables, @input.text)
  }

  Tree { ..labels.apply(parsed, @inner_labels, @input.text), name, comments }
}

// Reads up to the start of the next tree, and returns its name.
fn Reader.find_tree(edit self, edit comments: List<Text>) -> Text? {
  if @nexus is none {
    tokens.skip_blanks(edit @input, edit comments)
    while @input.eat(";") { tokens.skip_blanks(edit @input, edit comments) }
    if nexus.is_at_header(@input) { @nexus = nexus.Reader.new() }
  }

  if edit @nexus is some(file) { return file.find_tree(edit @input, edit comments) }
  if @input.is_at_end() { none } else { "" }
}

// Only species are looked up, since a score of 1 or 100 is likely to be in the table too.
fn name_species(edit parsed: Parsed, tables: nexus.Reader, text: Str) {
  proved require parsed.is_numbered()

  for node, is_species in parsed.species_flags() {
    if not is_species { continue }
    edit label = parsed.labels[node]
    label.text =
      tables.species_name(label.text) else fail tokens.error_at(text, label.offset, :unknown_number)
  }
}
