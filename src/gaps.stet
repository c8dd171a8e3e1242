// The blanks and comments between words.

import scan { Scanner }
import ./errors { error_at }
import ./words

pub const blanks = ascii_set(" \t\r\n")
const comment_marks = ascii_set("[]\"")

spec fn is_at_gap(input: Scanner) -> Bool {
  input.peek_byte() is some(' ' | '\t' | '\r' | '\n' | '[')
}

// Returns whether the input is past any blanks and comments, and not at a semicolon.
pub spec fn can_begin_tree(input: Scanner) -> Bool {
  not is_at_gap(input) and input.peek_byte() != ';'
}

// Skips blanks and comments, and adds the comments to a list without their brackets.
pub fn skip_blanks(edit input: Scanner, edit comments: List<Text>) {
  claim input.rest.size <= old input.rest.size
  claim if succeeds { not is_at_gap(input) }

  input.skip_while(blanks)
  while input.peek_byte() == '[' {
    invariant input.rest.size <= old input.rest.size
    decreases input.rest.size

    comments.push(read_comment(edit input))
    input.skip_while(blanks)
  }
}

// Comments can be nested. In one that begins with "&", a value in double quotes can hold a bracket.
pub fn read_comment(edit input: Scanner) -> Text {
  proved require input.peek_byte() == '['
  claim input.rest.size <= old input.rest.size
  claim if succeeds { input.rest.size < old input.rest.size }

  opening = input.offset()
  has_values = input.rest.starts_with("[&")
  var depth = 0
  loop {
    invariant input.text == old input.text and 0 <= depth <= input.offset() - opening
    invariant if depth == 0 { input.peek_byte() == '[' }
    decreases input.rest.size

    before = input.eat_until_one_of(comment_marks)
    mark = input.offset()
    if has_values and skip_quoted_value(edit input, before) {
      if has_run_on(input.text_since(mark), input.rest) { fail error_at(mark, :unclosed_quote) }

      continue
    }

    match input.next() else fail error_at(opening, :unclosed_comment) {
      '[' => depth += 1
      ']' => depth -= 1
      else => {}
    }

    if depth == 0 {
      return input.text_since(opening).trim_prefix("[").trim_suffix("]")
    }
  }
}

const value_ends = ascii_set(",:=}]")

// A value that has lost its closing quote runs on to the start of the next one, and would hide any
// fields and species between. A value that only has unescaped quotes inside it is harmless.
fn has_run_on(value: Str, after: Str) -> Bool {
  (value.has('=') or value.has(']'))
    and after.trim_start().bytes.first() is some(next)
    and not value_ends.has(next)
}

// Skips a value in double quotes, and returns whether there was one. `before` is the text that was
// just read. A quote that isn't at the start of a value, as in `size=5"`, only means itself.
pub fn skip_quoted_value(edit input: Scanner, before: Str) -> Bool {
  is_at_start = before.trim() == "&" or before.trim_end().bytes.last() is some('=' | '{' | ',')
  is_at_start and words.read_quoted(edit input, "\"") is not none
}
