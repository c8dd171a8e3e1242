// Reads one tree after another from a text, which is either plain Newick or a NEXUS file.

import scan { Scanner }
import ./errors
import ./gaps
import ./labels { InnerLabels }
import ./nexus
import ./parser { Format }
import ./sources { Source }
import ./tree { Tree }
import ./words

pub type Reader {
  source: read Source,
  input: Scanner,
  inner_labels: InnerLabels,
  format: Format = :plain,              // It's `nexus` from the first NEXUS header on.
  file: nexus.File = nexus.File.new(),  // Until then, this has no tables.
}

pub fn Reader.new(source: Source, inner_labels: InnerLabels) -> Reader {
  Reader { source, input: scan.new(source.text()), inner_labels }
}

pub spec fn Reader.unread(self) -> Int { @input.rest.size }

// Returns none at the end of the text.
pub fn Reader.next_tree(edit self) -> Tree? {
  claim if succeeds and result is not none { @unread() < (old self).unread() }

  found = @read_tree() catch damage { fail @source.error_for(damage) }
  if @source.bad_byte_before(@input.offset()) is some(error) { fail error }
  found
}

fn Reader.read_tree(edit self) -> Tree? {
  var comments = List<Text>()
  name = try @find_tree(edit comments)
  parsed = parser.parse(edit @input, @format)
  if @format is :nexus { nexus.check_root_label(parsed.labels[0], @input.text) }
  Tree { ..labels.apply(parsed, @file.tables, @inner_labels), name, comments }
}

// Reads up to the start of the next tree, and returns its name.
fn Reader.find_tree(edit self, edit comments: List<Text>) -> Text? {
  claim if succeeds and result is not none { gaps.can_begin_tree(@input) }

  if @format is :plain {
    gaps.skip_blanks(edit @input, edit comments)
    while @input.eat(";") or @input.eat(errors.byte_order_mark) {
      gaps.skip_blanks(edit @input, edit comments)
    }

    if words.is_at_header(@input) { @format = :nexus }
  }

  if @format is :nexus { return @file.find_tree(edit @input, edit comments) }
  if @input.is_at_end() { none } else { "" }
}
