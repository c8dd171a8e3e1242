// Walks the commands of a NEXUS file, to find its trees and to fill in its tables.

import scan { Scanner }
import ./errors { error_at, error_here }
import ./gaps
import ./tables { Tables }
import ./words { Word }

type Block = outside | taxa | trees | other

// What the commands have said so far.
pub type File {
  block: Block = :outside,
  taxon_count: Int? = none,  // The current block's NTAX.
  pub readonly tables: Tables = Tables.new(),
}

pub fn File.new() -> File { File {} }

// Reads up to the next tree's first parenthesis, and returns its name. Returns none at the end of
// the text, even inside a block, since a sampler that's still running hasn't closed its own.
pub fn File.find_tree(edit self, edit input: Scanner, edit comments: List<Text>) -> Text? {
  claim input.rest.size <= old input.rest.size
  claim if succeeds and result is not none { gaps.can_begin_tree(input) }

  loop {
    invariant input.rest.size <= old input.rest.size
    decreases input.rest.size

    skip(edit input)
    if input.is_at_end() { return none }
    if input.eat(errors.byte_order_mark) { continue }
    if eat_header(edit input) {
      self = File {}  // Files may have been joined end to end.
      continue
    }

    command = words.read(edit input, :command_word)
    match (@block, command.text.lower_ascii()[..]) {
      (_, "begin") => @begin_block(edit input)
      (_, "end" | "endblock") => {
        @block = :outside
        @skip_command(edit input)
      }
      (:trees, "tree" | "utree") => return read_tree_name(edit input, edit comments)
      (:trees, "translate") => @read_translation(edit input)
      (:taxa, "dimensions") => @read_dimensions(edit input)
      (:taxa, "taxlabels") => @read_taxa(edit input)
      (_, "") if input.peek_byte() == ';' => @skip_command(edit input)
      // What's skipped in these places could be a tree.
      (:outside, _) => fail error_at(command.offset, :expected_block)
      (:trees, "") => fail error_at(command.offset, :expected_command)
      else => @skip_command(edit input)
    }
  }
}

// Reads a header, if one comes next as a whole word.
fn eat_header(edit input: Scanner) -> Bool {
  size = words.header.size
  if input.rest.get(size) is some(next) and not words.delimiters.has(next) { return false }
  words.is_at_header(input) and input.eat(input.rest.first_bytes(size))
}

// If a block's last tree has lost its semicolon, the END reads as its root's label.
pub fn check_root_label(label: Word, text: Str) {
  if label.is_quoted or label.text.lower_ascii()[..] is not "end" | "endblock" { return }
  if not text.first_bytes(label.offset).ends_with(")") {
    fail error_at(label.offset, :expected_semicolon)
  }
}

fn File.begin_block(edit self, edit input: Scanner) {
  skip(edit input)
  @block = match words.read(edit input, :setting).text.lower_ascii()[..] {
    "taxa" => :taxa
    "trees" => :trees
    else => :other
  }

  @taxon_count = none
  @tables.begin_block(is_taxa_block: @block is :taxa)
  @skip_command(edit input)
}

fn File.read_translation(edit self, edit input: Scanner) {
  claim input.rest.size <= old input.rest.size

  while not eat(edit input, ";") {
    invariant input.rest.size <= old input.rest.size
    decreases input.rest.size

    key = read_entry(edit input)
    name = read_entry(edit input)
    @tables.add_translation(key, name.text)
    if not eat(edit input, ",") and input.peek_byte() != ';' { fail error_here(input, :bad_table) }
  }
}

fn File.read_dimensions(edit self, edit input: Scanner) {
  skip(edit input)
  if words.read(edit input, :command_word).text.lower_ascii() == "ntax" and eat(edit input, "=") {
    skip(edit input)
    count = words.read(edit input, :setting)
    if input.offset() == count.offset { fail error_here(input, :bad_table) }
    @taxon_count = count.text.to_int()
  }

  @skip_command(edit input)
}

fn File.read_taxa(edit self, edit input: Scanner) {
  claim input.rest.size <= old input.rest.size

  start = input.offset()
  var taxa = List<Text>()
  while not eat(edit input, ";") { taxa.push(read_entry(edit input).text) }

  // With one too many or too few, each later number would get another species' name.
  if @taxon_count is some(count) and count != taxa.size { fail error_at(start, :wrong_taxon_count) }

  @tables.add_taxa(taxa)
}

fn read_entry(edit input: Scanner) -> Word {
  skip(edit input)
  word = words.read(edit input, :nexus_label)
  if input.offset() == word.offset { fail error_here(input, :bad_table) }
  word
}

fn read_tree_name(edit input: Scanner, edit comments: List<Text>) -> Text {
  gaps.skip_blanks(edit input, edit comments)
  if input.eat("*") { gaps.skip_blanks(edit input, edit comments) }  // It marks the default tree.
  name = words.read(edit input, :tree_name)
  gaps.skip_blanks(edit input, edit comments)
  if not input.eat("=") { fail error_here(input, :expected_equals) }
  gaps.skip_blanks(edit input, edit comments)
  if input.peek_byte() == ';' { fail error_here(input, :missing_tree) }
  name.text
}

// Skips to the end of a command. A semicolon in quotes or in a comment doesn't end it.
fn File.skip_command(self, edit input: Scanner) {
  claim input.rest.size <= old input.rest.size
  claim if succeeds { input.rest.size < old input.rest.size }

  loop {
    decreases input.rest.size

    start = input.offset()
    if eat(edit input, ";") { return }
    if input.is_at_end() or words.is_at_header(input) {
      fail error_here(input, :expected_semicolon)
    }

    // Among the commands of a TREES block, only tables and trees have commas.
    if @block is :trees and input.peek_byte() == ',' { fail error_here(input, :stray_comma) }

    // After a lost semicolon, a table or a tree would be skipped too, with nothing to show it.
    begins_line = input.text_since(start).bytes.any(byte => byte is '\n' | '\r')
    word = words.read(edit input, :command_word)
    if begins_line and not word.is_quoted and is_needed(@block, word.text.lower_ascii()) {
      fail error_at(word.offset, :expected_semicolon)
    }

    if input.offset() == word.offset { _ = input.next() }
  }
}

fn is_needed(block: Block, command: Str) -> Bool {
  (block, command) is (:taxa, "taxlabels") | (:trees, "translate" | "tree" | "utree")
}

// Skips blanks and comments that belong to no tree.
fn skip(edit input: Scanner) {
  var ignored = List<Text>()
  gaps.skip_blanks(edit input, edit ignored)
}

fn eat(edit input: Scanner, mark: Str) -> Bool {
  skip(edit input)
  input.eat(mark)
}
