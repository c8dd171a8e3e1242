// Finds scores in comments. BEAST, MrBayes and FigTree write "[&key=value,...]", NHX is
// "[&&NHX:key=value:...]", and RAxML can write just "[95]".

import scan { Scanner }
import ./gaps
import ./scores
import ./words

// This library's own key, for a score that can't be written as a label.
pub const support_key = "support"

// Other programs' keys. If a node has several, the earliest in this list wins.
const other_keys: List<Text> = ["posterior", "prob", "bootstrap", "B", "label"]

// Returns the value of a `support` field, which needn't look like a score.
pub fn stated_support(comments: [Text]) -> Text? {
  for comment in comments {
    for field in fields(comment) {
      if field.key == support_key { return field.value }
    }
  }

  none
}

// Returns a score in another program's form.
pub fn other_support(comments: [Text]) -> Text? {
  found = comments.flat_map(fields).filter(field => scores.is_score(field.value))
  for key in other_keys {
    if found.first_where(field => field.key == key) is some(field) { return field.value }
  }

  for comment in comments {
    bare = comment.trim_chars(gaps.blanks)
    if scores.is_score(bare) { return bare }
  }

  none
}

data Field { key: Text, value: Text }

fn fields(comment: Str) -> List<Field> {
  var input = scan.new(comment), found = List<Field>()
  separator: Ascii = if input.eat("&&NHX:") {
    ':'
  } else if input.eat("&") {
    ','
  } else {
    return []
  }

  while not input.is_at_end() {
    decreases input.rest.size

    key = read_enclosed(edit input, separator)
      else input.eat_chars_while(char => char != '=' and char != Char(separator)).trim()

    input.skip_while(gaps.blanks)
    if input.eat("=") {
      value = read_enclosed(edit input, separator)
        else read_single_quoted(edit input, separator)
        else input.eat_until(separator).trim()

      found.push(Field { key, value })
    }

    _ = input.eat_until(separator)
    _ = input.next()
  }

  found
}

// Reads a key or a value if it's in quotes or braces.
fn read_enclosed(edit input: Scanner, separator: Ascii) -> Text? {
  input.skip_while(gaps.blanks)

  // NHX has no lists, so a brace there only means itself.
  if separator == ',' and input.peek_byte() == '{' { return read_list(edit input) }
  words.read_quoted(edit input, "\"")
}

// Reads a value in single quotes, if the closing one ends its field. Otherwise it reads nothing,
// since a single quote is often just an apostrophe.
fn read_single_quoted(edit input: Scanner, separator: Ascii) -> Text? {
  var ahead = input
  value = try words.read_quoted(edit ahead, "'")
  ahead.skip_while(gaps.blanks)
  if ahead.peek_byte() is some(next) and next != separator { return none }

  input = ahead
  value
}

const list_marks = ascii_set("\{}\"")

// Reads a list in braces, whose commas don't begin new fields. It may hold lists and quoted values.
fn read_list(edit input: Scanner) -> Text {
  claim input.rest.size <= old input.rest.size

  start = input.offset()
  var depth = 0, last_mark = start
  loop {
    invariant input.rest.size <= old input.rest.size
    invariant input.text == old input.text and depth.abs() <= input.offset() - start
    decreases input.rest.size

    _ = input.eat_until_one_of(list_marks)
    before = input.text_since(last_mark)
    last_mark = input.offset()
    if gaps.skip_quoted_value(edit input, before) { continue }

    match input.next() else return input.text_since(start) {
      '{' => depth += 1
      '}' => depth -= 1
      else => {}
    }

    if depth == 0 { return input.text_since(start) }
  }
}
