// The words and comments that Newick text is made of.

import scan { Scanner }
import ./decimal
import ./errors { error_at }

pub const blanks = ascii_set(" \t\r\n")
const comment_marks = ascii_set("[]\"")

spec fn is_at_gap(input: Scanner) -> Bool {
  input.peek_byte() is some(' ' | '\t' | '\r' | '\n' | '[')
}

// Returns whether the input is past any blanks and comments, and not at a semicolon.
pub spec fn can_begin_tree(input: Scanner) -> Bool {
  not is_at_gap(input) and input.peek_byte() != ';'
}

// Skips blanks and comments, and adds the comments to a list without their brackets.
pub fn skip_blanks(edit input: Scanner, edit comments: List<Text>) {
  claim input.rest.size <= old input.rest.size
  claim if succeeds { not is_at_gap(input) }

  input.skip_while(blanks)
  while input.peek_byte() == '[' {
    invariant input.rest.size <= old input.rest.size
    decreases input.rest.size

    comments.push(read_comment(edit input))
    input.skip_while(blanks)
  }
}

// Comments can be nested. In one that begins with "&", a value in double quotes can hold a bracket.
pub fn read_comment(edit input: Scanner) -> Text {
  proved require input.peek_byte() == '['
  claim input.rest.size <= old input.rest.size
  claim if succeeds { input.rest.size < old input.rest.size }

  opening = input.offset()
  has_values = input.rest.starts_with("[&")
  var depth = 0
  loop {
    invariant input.text == old input.text and 0 <= depth <= input.offset() - opening
    invariant if depth == 0 { input.peek_byte() == '[' }
    decreases input.rest.size

    before = input.eat_until_one_of(comment_marks)
    mark = input.offset()
    if has_values and skip_quoted_value(edit input, before) {
      if has_run_on(input.text_since(mark), input.rest) { fail error_at(mark, :unclosed_quote) }

      continue
    }

    match input.next() else fail error_at(opening, :unclosed_comment) {
      '[' => depth += 1
      ']' => depth -= 1
      else => {}
    }

    if depth == 0 {
      return input.text_since(opening).trim_prefix("[").trim_suffix("]")
    }
  }
}

const value_ends = ascii_set(",:=}]")

// A value that has lost its closing quote runs on to the start of the next one, and would hide any
// fields and species between. A value that only has unescaped quotes inside it is harmless.
fn has_run_on(value: Str, after: Str) -> Bool {
  (value.has('=') or value.has(']'))
    and after.trim_start().bytes.first() is some(next)
    and not value_ends.has(next)
}

// Skips a value in double quotes, and returns whether there was one. `before` is the text that was
// just read. A quote that isn't at the start of a value, as in `size=5"`, only means itself.
pub fn skip_quoted_value(edit input: Scanner, before: Str) -> Bool {
  is_at_start = before.trim() == "&" or before.trim_end().bytes.last() is some('=' | '{' | ',')
  is_at_start and read_quoted(edit input, "\"") is not none
}

// Reads text between quotes, in which a doubled quote stands for one. Returns none if there's no
// opening quote, or at the end of the input if there's no closing one.
pub fn read_quoted(edit input: Scanner, quote: Str) -> Text? {
  require not quote.is_empty()
  claim input.rest.size <= old input.rest.size
  claim input.text == old input.text

  if not input.eat(quote) { return none }

  var text = ""
  loop {
    invariant input.rest.size <= old input.rest.size
    decreases input.rest.size

    text.add(input.eat_until_text(quote))
    if not input.eat(quote) { return none }
    if not input.eat(quote) { return text }
    text.add(quote)
  }
}

pub data Word { text: Text, is_quoted: Bool, offset: Size }

// A quote isn't one of these, since in the middle of a word it can only mean itself.
pub const word_ends = ascii_set_where(byte => byte <= ' ' or "()[]:;,".has(byte))

// A '#' only ends a word where it begins a header, as it does if a file was cut short in that word
// and another was joined on. No command can go on with a header, so it's then refused there.
pub const nexus_word_ends = ascii_set_where(byte => word_ends.has(byte) or byte == '#')

pub const header = "#nexus"

// Returns whether a NEXUS file begins here.
pub fn is_at_header(input: Scanner) -> Bool { input.rest.bytes.starts_with_no_case_ascii(header) }

// Reads a label, a tree's name or an entry in a table. It's in either kind of quotes, or else runs
// up to the next byte in `ends`. It may be empty.
pub fn read_name(edit input: Scanner, ends: AsciiSet) -> Word {
  if input.peek_byte() == '"' { return read_quoted_word(edit input, "\"") }
  if input.peek_byte() == '\'' { return read_quoted_word(edit input, "'") }
  read_bare_word(edit input, ends)
}

const punctuation = ascii_set(`()[]{}/\,;:=*+-<>`)

// Reads any other word of a NEXUS command, which may be skipped. A double quote only means itself
// here, so a stray one can't hide a tree.
pub fn read_word(edit input: Scanner, ends: AsciiSet = nexus_word_ends) -> Word {
  if input.peek_byte() != '\'' { return read_bare_word(edit input, ends) }

  // A word that has lost its closing quote runs on to the start of the next one, and would hide the
  // commands between.
  word = read_quoted_word(edit input, "'")
  if word.text.has(';')
      and input.peek_byte() is some(next)
      and not (next is ' ' | '\t'..='\r' or punctuation.has(next)) {
    fail error_at(word.offset, :unclosed_quote)
  }

  word
}

// Of the `ends`, a '#' only counts at a header, and a single quote only after punctuation.
fn read_bare_word(edit input: Scanner, ends: AsciiSet) -> Word {
  claim input.rest.size <= old input.rest.size

  offset = input.offset()
  loop {
    decreases input.rest.size

    part = input.eat_until_one_of(ends)
    goes_on = match input.peek_byte() {
      some('#') => not is_at_header(input)
      some('\'') => not (part.bytes.last() is some(last) and punctuation.has(last))
      else => false
    }

    if not goes_on {
      return Word { text: input.text_since(offset), is_quoted: false, offset }
    }

    _ = input.next()
  }
}

fn read_quoted_word(edit input: Scanner, quote: Str) -> Word {
  require not quote.is_empty()

  offset = input.offset()
  text = read_quoted(edit input, quote) else fail error_at(offset, :unclosed_quote)
  Word { text, is_quoted: true, offset }
}

// Returns a length as it's written.
pub fn read_length(edit input: Scanner, ends: AsciiSet) -> Text {
  length = read_bare_word(edit input, ends)
  if not decimal.can_parse(length.text) { fail error_at(length.offset, :bad_length) }
  length.text
}
