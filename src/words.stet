// The kinds of word that a text is made of, with the quotes and the ends of each.

import scan { Scanner }
import ./errors { error_at }

pub data Word { text: Text, is_quoted: Bool, offset: Size }

// Which quotes enclose a word, if it begins with one. Any other quote means itself. Where a word
// may be skipped, a double quote encloses nothing, so that a stray one can't hide a tree.
pub type Quotes = no_quotes | single | single_or_double

// Every word that isn't in quotes ends at one of these.
pub const delimiters = ascii_set_where(byte => byte <= ' ' or "()[]:;,".has(byte))

// Some kinds of word end sooner.
// - `to_header`: at `#NEXUS`, which is there if a file was cut short in the word and another was
//   joined on. No command can go on with a header, so it's then refused there.
// - `to_equals`: at `=`.
// - `to_quote`: at a single quote that follows punctuation, and so opens the next word.
//
// A `nexus_label` is in a tree or a table. A `setting` is a block's name or the value of NTAX, and
// a `command_word` is any other word of a NEXUS command.
pub table WordKind | quotes: Quotes    | to_header: Bool | to_equals: Bool | to_quote: Bool {
  plain_label      | :single_or_double | false           | false           | false
  plain_length     | :no_quotes        | false           | false           | false
  nexus_label      | :single_or_double | true            | false           | false
  nexus_length     | :no_quotes        | true            | false           | false
  tree_name        | :single_or_double | true            | true            | false
  setting          | :single           | true            | false           | false
  command_word     | :single           | true            | true            | true
}

const punctuation = ascii_set(`()[]{}/\,;:=*+-<>`)

pub const header = "#nexus"

// Returns whether a NEXUS file begins here.
pub fn is_at_header(input: Scanner) -> Bool { input.rest.bytes.starts_with_no_case_ascii(header) }

// Reads a word, which may be empty. It's inline, so that a kind's row is looked up at build time.
pub inline fn read(edit input: Scanner, kind: WordKind) -> Word {
  match (kind.quotes, input.peek_byte()) {
    (:single_or_double, some('"')) => read_in_quotes(edit input, "\"")
    (:single_or_double, some('\'')) => read_in_quotes(edit input, "'")
    (:single, some('\'')) => {
      word = read_in_quotes(edit input, "'")
      if has_run_on(word, input) { fail error_at(word.offset, :unclosed_quote) }
      word
    }
    else => read_bare(edit input, kind)
  }
}

// A word that has lost its closing quote runs on to the start of the next one. If it's skipped, it
// would hide the commands between.
fn has_run_on(word: Word, after: Scanner) -> Bool {
  word.text.has(';')
    and after.peek_byte() is some(next)
    and not (next is ' ' | '\t'..='\r' or punctuation.has(next))
}

// This only saves time. For each kind, `read_bare` skips the bytes that could never end it.
const stops: List<AsciiSet> = WordKind.all.map(kind => ascii_set_where(byte => {
  delimiters.has(byte)
    or (kind.to_header and byte == '#')
    or (kind.to_equals and byte == '=')
    or (kind.to_quote and byte == '\'')
}))

inline fn read_bare(edit input: Scanner, kind: WordKind) -> Word {
  claim input.rest.size <= old input.rest.size

  offset = input.offset()
  loop {
    decreases input.rest.size

    part = input.eat_until_one_of(stops[Int(kind)])
    ends_here = match input.peek_byte() {
      some('#') => kind.to_header and is_at_header(input)
      some('=') => kind.to_equals
      some('\'') => kind.to_quote and part.bytes.last() is some(last) and punctuation.has(last)
      else => true
    }

    if ends_here {
      return Word { text: input.text_since(offset), is_quoted: false, offset }
    }

    _ = input.next()
  }
}

fn read_in_quotes(edit input: Scanner, quote: Str) -> Word {
  require not quote.is_empty()

  offset = input.offset()
  text = read_quoted(edit input, quote) else fail error_at(offset, :unclosed_quote)
  Word { text, is_quoted: true, offset }
}

// Reads text between quotes, in which a doubled quote stands for one. Returns none if there's no
// opening quote, or at the end of the input if there's no closing one.
pub fn read_quoted(edit input: Scanner, quote: Str) -> Text? {
  require not quote.is_empty()
  claim input.rest.size <= old input.rest.size
  claim input.text == old input.text

  if not input.eat(quote) { return none }

  var text = ""
  loop {
    invariant input.rest.size <= old input.rest.size
    decreases input.rest.size

    text.add(input.eat_until_text(quote))
    if not input.eat(quote) { return none }
    if not input.eat(quote) { return text }
    text.add(quote)
  }
}
