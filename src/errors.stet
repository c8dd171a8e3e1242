// Why a text can't be read, and at which line and column.

import scan { Scanner }

pub table Problem    | message: Str {
  not_utf8           | "the text isn't UTF-8"
  unclosed_comment   | "this comment has no closing bracket"
  unclosed_quote     | "this name or value has no closing quote"
  unfinished_tree    | "the text ends in the middle of a tree"
  expected_separator | "expected ',' or ')' (a name that has blanks or punctuation needs quotes)"
  expected_semicolon | "expected ';'"
  bad_length         | "expected a decimal length, with an exponent of at most 999"
  ambiguous_labels   | "the inner labels could be node ids or scores, so say which they are"
  expected_block     | "expected 'begin' and a block's name"
  expected_command   | "expected a command, such as 'tree'"
  expected_equals    | "expected '=' after the tree's name"
  bad_table          | "this isn't a valid entry in a table of names"
  repeated_key       | "the table already has a name for this"
  unknown_number     | "no table gives this number a name"
  stray_comma        | "this is in no tree or table, so a command is misspelled or a ';' is missing"
  wrong_taxon_count  | "this list's size isn't NTAX (a name that has blanks needs quotes)"
  missing_tree       | "expected a tree before this ';'"
  ambiguous_species  | "this could mean two species, one by name and one by number or key"
}

// Lines and columns count from 1, and a column counts characters.
pub data ReadError { problem: Problem, line: Int, column: Int }

ReadError is Shown {
  fn text(self) -> Text { "line {@line}, column {@column}: {@problem.message}" }
}

// An error that hasn't been given its line and column yet.
pub data Damage { problem: Problem, offset: Size }

pub fn error_at(offset: Size, problem: Problem) -> Damage { Damage { problem, offset } }

pub fn error_here(input: Scanner, problem: Problem) -> Damage { error_at(input.offset(), problem) }

// A line ends with LF, CR LF or, in files from old Mac programs, just CR.
pub fn Damage.placed_in(self, text: Str) -> ReadError {
  before = text.first_bytes(@offset)
  breaks = before.count("\n") + before.count("\r") - before.count("\r\n")
  line = after_last(after_last(before, '\n'), '\r')
  ReadError {
    problem: @problem,
    line: breaks + 1,
    column: line.char_count() - line.count(byte_order_mark) + 1,
  }
}

fn after_last(text: Str, mark: Ascii) -> Str { text.cut_last(mark).1 else text }

// Each file that was joined into a text may begin with one.
pub const byte_order_mark = "\u{feff}"
