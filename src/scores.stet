// The ways that programs spell a confidence score.

import ./decimal

// A score is a number or a percentage. IQ-TREE joins several with slashes, as in "95.2/100", and
// any but one of those may be missing.
pub fn is_score(text: Str) -> Bool {
  text.split('/').any(is_value) and text.split('/').all(part => is_value(part) or is_missing(part))
}

fn is_missing(text: Str) -> Bool { text is "" | "-" | "NA" | "NaN" | "nan" | "-nan" }

fn is_value(text: Str) -> Bool { decimal.is_number(text.trim_suffix("%")) }

// What a label says. Either part may be empty.
pub data Meaning { name: Str = "", support: Str = "" }

// Works out what an inner label says from its spelling alone. Quotes make a single number a name.
// They don't do that for "95/100", since some programs quote any label that has a slash.
pub fn meaning_of(label: Str, is_quoted: Bool) -> Meaning {
  if is_quoted and decimal.is_number(label) { return Meaning { name: label } }
  if is_score(label) or is_from_astral(label) { return Meaning { support: label } }

  // IQ-TREE writes "Node2/95" when it has reconstructed the ancestors.
  if label.cut('/') is (name, some(support)) and is_numbered_node(name) and is_score(support) {
    return Meaning { name, support }
  }

  // GTDB writes "95.0:g__Bacillus".
  if label.cut(':') is (support, some(name)) and is_score(support) and name.contains("__") {
    return Meaning { name, support }
  }

  Meaning { name: label }
}

fn is_numbered_node(name: Str) -> Bool {
  name.strip_prefix("Node") is some(number) and decimal.is_whole_number(number)
}

// ASTRAL writes "[q1=0.8;q2=0.1;pp1=0.9]", where q1 and pp1 are the scores of the branch as it is.
fn is_from_astral(label: Str) -> Bool {
  fields = label.strip_prefix("[")?.strip_suffix("]") else return false
  fields.split(';').any(field => field.starts_with("q1=") or field.starts_with("pp1="))
}
