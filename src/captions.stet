// Spells a node's label, score and length so that they read back with the same meaning.

import ./annotations
import ./graph { Weight }
import ./scores
import ./words

pub type Role = leaf | inner | root | only_node

// Returns a leaf's text, or what follows an inner node's closing parenthesis.
pub fn caption(name: Str, above: Weight, role: Role) -> Text {
  var text = label(name, above.support, role)
  if above.length is some(length) { text.add(":{length.plain_text()}") }
  text
}

fn label(name: Str, support: Str, role: Role) -> Text {
  // A number on the root would suggest that the inner labels are node ids.
  if role is :inner and name.is_empty() and scores.is_score(support) { return support }

  is_group = role is :inner | :root
  needs_quotes = role is :only_node  // Bare, it could be taken for no tree, or for a header.
    or name.bytes.any(byte => words.delimiters.has(byte) or byte == '\'')
    or name.starts_with("\"")
    or (is_group and scores.meaning_of(name, false).name != name)

  spelled = if needs_quotes { quoted(name, "'") } else { name }
  quotes_are_enough = not is_group or scores.meaning_of(name, true).name == name
  if support.is_empty() and quotes_are_enough { return spelled }

  value = if scores.is_score(support) { support } else { quoted(support, "\"") }
  "{spelled}[&{annotations.support_key}={value}]"
}

fn quoted(text: Str, quote: Str) -> Text { "{quote}{text.replace(quote, quote.repeat(2))}{quote}" }
