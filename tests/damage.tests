// Damages trees and NEXUS commands at every place, and checks that they're refused, and where.

import random { Rng }
import ../newick
import ../src/errors { Problem, ReadError }
import ../src/labels { InnerLabels }
import ./helpers { expect_refusal, names, read_one, shown_lines, supports }
import ./samples { pick }
import ./texts { Opening, Token, joined, nexus_lines, random_tokens }

fn awaits_length(tokens: [Token]) -> Bool {
  tokens.last_where(token => token.kind is not :blank | :comment)?.text == ":"
}

fn open_groups(tokens: [Token]) -> Int {
  tokens.count(token => token.text == "(") - tokens.count(token => token.text == ")")
}

test "a tree that's cut off anywhere is refused" (seed: u32, opening: Opening) {
  tokens = random_tokens(seed)
  for index, token in tokens {
    if joined(tokens[..index]).is_blank() { continue }

    before = opening.text + joined(tokens[..index])
    var part = ""
    for char in token.text.chars {
      match (token.kind, part != "") {
        (:quoted_word, true) => expect_refusal(before, part, :unclosed_quote)
        (:comment, true) => expect_refusal(before, part, :unclosed_comment)
        (:length, true) => expect_refusal(before + part, "", :unfinished_tree)
        _ if awaits_length(tokens[..index]) => expect_refusal(before + part, "", :bad_length)
        else => expect_refusal(before + part, "", :unfinished_tree)
      }

      part.push_char(char)
    }
  }
}

test "a stray bracket or a bad length is refused where it is" (seed: u32, opening: Opening) {
  tokens = random_tokens(seed)
  for index, token in tokens {
    before = opening.text + joined(tokens[..index])
    problem: Problem = if awaits_length(tokens[..index]) {
      :bad_length
    } else if open_groups(tokens[..index]) > 0 {
      :expected_separator
    } else {
      :expected_semicolon
    }

    expect_refusal(before, "]{joined(tokens[index..])}", problem)
    if token.kind is not :length { continue }
    for ending in ["x", "e", "..", "e1000"] {
      expect_refusal(before, "{token.text}{ending}{joined(tokens[index + 1..])}", :bad_length)
    }
  }
}

test "a tree that has lost a parenthesis is refused" (seed: u32, opening: Opening) {
  tokens = random_tokens(seed)
  for index, token in tokens {
    // A blank takes its place. Otherwise a word could take in the quote after it, and what was
    // quoted could then make another valid tree.
    var left = copy tokens
    left[index].text = " "
    if token.text == ")" and tokens[index + 1].text[..] is "," | ")" | ";" {
      expect_refusal(opening.text + joined(left[..left.size - 1]), ";", :expected_separator)
    } else if token.text == ")" {
      // The group's label or length runs into its last child's, which may be refused sooner.
      expect newick.read_all(opening.text + joined(left), :detect) fails ReadError {
        problem: :expected_separator,
        ..,
      }
    } else if token.text == "(" {
      expect newick.read_all(opening.text + joined(left), :detect) fails ReadError {
        problem: :expected_semicolon,
        ..,
      }
    }
  }
}

test "blanks and comments alone never make a tree" (seed: u32, opening: Opening) {
  gaps = random_tokens(seed).filter(token => token.kind is :blank | :comment)
  for count in 0..=gaps.size {
    before = opening.text + joined(gaps[..count])
    if opening is :nexus {
      expect_refusal(before, "; tree u = (A,B);", :missing_tree)
    } else {
      expect newick.read_all("{before};", :detect) == newick.read_all(opening.text, :detect)
    }

    for only_node in ["''", `""`, ":1"] {
      expect newick.read_all("{before}{only_node};", :detect).last() is some(tree)
        and names(tree) == [""]
    }
  }
}

test "a lost semicolon never changes what a NEXUS file says" {
  trees = newick.read_all(nexus_lines.join("\n"), :detect)
  expect trees.size == 3

  line = each(0..nexus_lines.size)
  var lines = copy nexus_lines
  _ = lines[line].pop()
  if line == 0 {
    // This hides DIMENSIONS, which is only a check.
    expect newick.read_all(lines.join("\n"), :detect) == trees
  } else {
    expect newick.read_all(lines.join("\n"), :detect) fails ReadError { .. }
  }
}

test "a slip in a command is refused or changes nothing, in any layout" {
  gap = each(" ", "\n", "\r", "\r\n", "\n[note] ", "[note]")
  trees = newick.read_all(nexus_lines.join(gap), :detect)
  expect trees.size == 3

  for index, line in nexus_lines {
    // The line loses its semicolon, or one letter of its command.
    var places = List.filled_by(line.trim_suffix(";").cut(' ').0.size, at => at)
    places.push(line.size - 1)
    for at in places {
      var lines = copy nexus_lines
      lines[index] = line[..at] + line[at + 1..]
      found = newick.read_all(lines.join(gap), :detect) catch _ { continue }
      expect (lines[index], found) == (lines[index], trees)
    }
  }
}

// Some damage leaves valid text, which nothing could tell from what was meant.
test "any damage gives an error in the text, or trees that read back" (
  seed: u32,
  is_nexus: Bool,
  inner_labels: InnerLabels,
) {
  var rng = random.new(seed)
  whole = if is_nexus { nexus_lines.join("\n") } else { joined(random_tokens(seed)) }
  for _ in 0..20 {
    text = damaged(whole, edit rng)
    trees = newick.read_all(text, inner_labels) catch error {
      expect shown_lines(text).get(error.line - 1) is some(line)
        and 1 <= error.column <= line.char_count() + 1

      continue
    }

    for tree in trees {
      written = newick.write(tree, :as_given)
      again = read_one(written)
      expect newick.write(again, :as_given) == written
      expect names(again).sorted() == names(tree).sorted()
      expect supports(again).sorted() == supports(tree).sorted()
    }
  }
}

// Changes, removes or repeats a few characters.
fn damaged(text: Str, edit rng: Rng) -> Text {
  marks = "()[]\{\}'\",:;=&/%*#-.e1 \n\u{0}é".char_list()
  var parts = text.char_list().map(char => "{char}")
  for _ in 0..rng.between(1, 3) {
    edit part = parts[rng.below(parts.size)]
    mark = marks[rng.below(marks.size)]
    part = pick(edit rng, ["", "{mark}", "{mark}{part}", "{part}{part}"])
  }

  parts.join("")
}
