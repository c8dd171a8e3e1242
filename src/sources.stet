// The text that's read, and all that's done about a byte in it that isn't UTF-8. The first such
// byte is refused, but only after each tree or NEXUS command that ends before it has been visited,
// or has been refused for damage of its own.

import scan { Scanner }
import ./errors { Damage, ReadError, error_at }
import ./gaps
import ./words

// A text with a bad byte is mended and read on past it, since only what follows can show whether a
// quote or a comment that's open there is ever closed. `bad_byte` is the first one's offset.
pub type Source = valid(Str) | mended(Mended)

type Mended { text: Text, bad_byte: Size }

// The reader takes a closing quote for a lost one if the wrong character comes next, as the `y`
// does in `[&a="x],B[&a="y"]`. A bad byte mustn't count as such a character, or a sound quote would
// be blamed for it. So this goes in front of it, since any closing quote can have a comma after it.
const after_any_quote = ","

pub fn decode(contents: [u8]) -> Source {
  bytes = contents.strip_prefix(errors.byte_order_mark) else contents
  bad_byte =
    bytes.find_invalid_utf8() else return :valid(bytes.utf8() else panic("no byte is invalid"))

  before = bytes[..bad_byte].utf8() else panic("all before the first bad byte is valid")
  :mended(Mended { text: "{before}{after_any_quote}{bytes[bad_byte..].utf8_lossy()}", bad_byte })
}

pub fn Source.text(self) -> Str {
  match self {
    :valid(text) => text
    :mended(mended) => mended.text
  }
}

// Returns the error for a bad byte, if there's one before the offset `end`.
pub fn Source.bad_byte_before(self, end: Size) -> ReadError? {
  :mended(mended) = self else return none
  if mended.bad_byte >= end { return none }
  error_at(mended.bad_byte, :not_utf8).placed_in(mended.text)
}

// Returns the error for damage, or for a bad byte if the damaged tree or command has one.
pub fn Source.error_for(self, damage: Damage) -> ReadError {
  @bad_byte_before(end_of(damage, @text())) else damage.placed_in(@text())
}

// Returns the offset of the semicolon that ends the damaged tree or command, or else the text's
// size. A quote or a comment only hides one if it's closed.
fn end_of(damage: Damage, text: Str) -> Size {
  var input = scan.new(text)
  _ = input.eat(text.first_bytes(damage.offset))
  while damage.problem is not :unclosed_quote and input.peek_byte() is not none | some(';') {
    decreases input.rest.size

    var ahead = copy input
    skip_token(edit ahead) catch _ { break }
    input = copy ahead
  }

  _ = input.eat_until(';')
  input.offset()
}

// Skips a comment, a name, or else one character.
fn skip_token(edit input: Scanner) {
  start = input.offset()
  if input.peek_byte() == '[' {
    _ = gaps.read_comment(edit input)
  } else {
    _ = words.read(edit input, :plain_label)
  }

  if input.offset() == start { _ = input.next() }
}
