// Damages generated text at every place, and checks that it's refused, and where.

import random { Rng }
import ../newick
import ../src/errors { Problem, ReadError }
import ../src/labels { InnerLabels }
import ../src/tree { Tree }
import ./helpers { error_after, expect_refusal, names, read_one, shown_lines, supports }
import ./samples { pick }

type Kind = punctuation | word | quoted | comment | length | blank

data Token { kind: Kind, text: Text }

fn add(edit tokens: List<Token>, kind: Kind, choices: [Str], edit rng: Rng) {
  if rng.below(4) == 0 {
    tokens.push(Token { kind: :blank, text: pick(edit rng, [" ", "\t", "\n", "\r", "\r\n"]) })
  }

  if not tokens.all(token => token.kind is :blank) and rng.below(6) == 0 {
    text = pick(edit rng, ["[it's;\né]", "[a[b];]", `[&a="];",prob=1]`])
    tokens.push(Token { kind: :comment, text })
  }

  tokens.push(Token { kind, text: pick(edit rng, choices) })
}

fn add_subtree(edit tokens: List<Token>, depth: Int, edit rng: Rng) {
  if depth > 0 {
    for index in 0..rng.between(1, 3) {
      add(edit tokens, :punctuation, [if index == 0 { "(" } else { "," }], edit rng)
      below = rng.below(depth)
      add_subtree(edit tokens, below, edit rng)
    }

    add(edit tokens, :punctuation, [")"], edit rng)
  }

  match rng.below(3) {
    0 => add(edit tokens, :word, ["A", "Ærø", "🦠", "0.95"], edit rng)
    1 => add(edit tokens, :quoted, ["'a; b'", "'é\n['", `"it's (a,b);"`], edit rng)
    else => {}
  }

  if rng.below(2) == 0 {
    add(edit tokens, :punctuation, [":"], edit rng)
    add(edit tokens, :length, ["1", "0.25"], edit rng)
  }
}

fn random_tokens(seed: u32) -> List<Token> {
  var rng = random.new(seed), tokens = List<Token>()
  add_subtree(edit tokens, 3, edit rng)
  add(edit tokens, :punctuation, [";"], edit rng)
  _ = read_one(joined(tokens))
  tokens
}

fn joined(tokens: [Token]) -> Text { tokens.map(token => token.text).join("") }

// What comes before the tree.
table Opening     | text: Str {
  nothing         | ""
  byte_order_mark | "\u{feff}"
  another_tree    | "(É,B);\n"
  joined_file     | "(É,B);\r\u{feff}"
  nexus           | "#NEXUS\nbegin trees;\n  tree t = "
}

fn awaits_length(tokens: [Token]) -> Bool {
  tokens.last_where(token => token.kind is not :blank | :comment)?.text == ":"
}

fn open_groups(tokens: [Token]) -> Int {
  tokens.count(token => token.text == "(") - tokens.count(token => token.text == ")")
}

test "a tree that's cut off anywhere is refused" (seed: u32, opening: Opening) {
  tokens = random_tokens(seed)
  for index, token in tokens {
    if joined(tokens[..index]).is_blank() { continue }

    before = opening.text + joined(tokens[..index])
    var part = ""
    for char in token.text.chars {
      match (token.kind, part != "") {
        (:quoted, true) => expect_refusal(before, part, :unclosed_quote)
        (:comment, true) => expect_refusal(before, part, :unclosed_comment)
        (:length, true) => expect_refusal(before + part, "", :unfinished_tree)
        _ if awaits_length(tokens[..index]) => expect_refusal(before + part, "", :bad_length)
        else => expect_refusal(before + part, "", :unfinished_tree)
      }

      part.push_char(char)
    }
  }
}

test "a stray bracket or a bad length is refused where it is" (seed: u32, opening: Opening) {
  tokens = random_tokens(seed)
  for index, token in tokens {
    before = opening.text + joined(tokens[..index])
    problem: Problem = if awaits_length(tokens[..index]) {
      :bad_length
    } else if open_groups(tokens[..index]) > 0 {
      :expected_separator
    } else {
      :expected_semicolon
    }

    expect_refusal(before, "]{joined(tokens[index..])}", problem)
    if token.kind is not :length { continue }
    for ending in ["x", "e", "..", "e1000"] {
      expect_refusal(before, "{token.text}{ending}{joined(tokens[index + 1..])}", :bad_length)
    }
  }
}

test "a tree that has lost a parenthesis is refused" (seed: u32, opening: Opening) {
  tokens = random_tokens(seed)
  for index, token in tokens {
    // A blank takes its place. Otherwise a word could take in the quote after it, and what was
    // quoted could then make another valid tree.
    var left = copy tokens
    left[index].text = " "
    if token.text == ")" and tokens[index + 1].text[..] is "," | ")" | ";" {
      expect_refusal(opening.text + joined(left[..left.size - 1]), ";", :expected_separator)
    } else if token.text == ")" {
      // The group's label or length runs into its last child's, which may be refused sooner.
      expect newick.read_all(opening.text + joined(left), :detect) fails ReadError {
        problem: :expected_separator,
        ..,
      }
    } else if token.text == "(" {
      expect newick.read_all(opening.text + joined(left), :detect) fails ReadError {
        problem: :expected_semicolon,
        ..,
      }
    }
  }
}

test "blanks and comments alone never make a tree" (seed: u32, opening: Opening) {
  gaps = random_tokens(seed).filter(token => token.kind is :blank | :comment)
  for count in 0..=gaps.size {
    before = opening.text + joined(gaps[..count])
    if opening is :nexus {
      expect_refusal(before, "; tree u = (A,B);", :missing_tree)
    } else {
      expect newick.read_all("{before};", :detect) == newick.read_all(opening.text, :detect)
    }

    for only_node in ["''", `""`, ":1"] {
      expect newick.read_all("{before}{only_node};", :detect).last() is some(tree)
        and names(tree) == [""]
    }
  }
}

test "a byte that isn't UTF-8 is refused where it is" (seed: u32, opening: Opening) {
  text = opening.text + joined(random_tokens(seed))
  var before = ""
  for char in text.chars {
    expect_refusal(before, concat([[u8(0xe9)], text[before.size..]]), :not_utf8)
    before.push_char(char)
  }
}

// Returns the trees that are visited, and the error that follows them.
fn visited(text: [u8]) -> (List<Tree>, ReadError?) {
  var trees = List<Tree>()
  newick.read_each(text, :detect, tree => {
    trees.push(tree)
    true
  }) catch error {
    return (trees, error)
  }

  (trees, none)
}

test "every tree that ends before a bad byte is visited first" (seed: u32, is_nexus: Bool) {
  var rng = random.new(seed), ends = List<Size>()
  var text = if is_nexus { "#NEXUS begin trees; title 'a;b';" } else { "" }
  for index in 0..3 {
    if is_nexus { text.add("\ntree t = ") }
    text.add(joined(random_tokens(seed +% u32(index))))
    ends.push(text.size)
  }

  text.add(" [the; end] ")
  trees = newick.read_all(text, :detect)
  var before = ""
  for char in text.chars {
    bad_byte = u8(rng.between(0x80, 0xff))
    sound = trees[..ends.count(end => end <= before.size)]
    (found, error) = visited(concat([before, [bad_byte], text[before.size..]]))
    expect found == sound and error == error_after(before, :not_utf8)
    before.push_char(char)
  }
}

// `damaged` ends with the semicolon of the tree or command that has the damage.
fn expect_damage_before_bad_byte(damaged: Str) {
  (trees, error) = visited(damaged)
  expect error is not none
  expect visited(concat([damaged, [u8(0xe9)]])) == (trees, error)

  unfinished = damaged.trim_suffix(";")
  expect visited(concat([unfinished, [u8(0xe9)], ";"]))
    == (trees, error_after(unfinished, :not_utf8))
}

test "damage is reported just if its tree ends before a bad byte" (seed: u32, opening: Opening) {
  tokens = random_tokens(seed)
  for index in 0..tokens.size {
    expect_damage_before_bad_byte(
      "{opening.text}{joined(tokens[..index])}]{joined(tokens[index..])}"
    )
  }
}

test "no kind of damage is hidden by a bad byte after its semicolon" {
  expect_damage_before_bad_byte(
    each(
      "(A,B); (A,B C,'D;'[;]);",
      "(A:x,B);",
      "(A,(B,C);",
      `(A[&n="x],B[&n="y"]);`,
      "((A,B)207598,C)9604;",
      "#NEXUS begin trees; tree t = ;",
      "#NEXUS begin trees; tree t = (A,B) end;",
      "#NEXUS begin trees; end;(A,B);",
      "#NEXUS begin trees; translate 1 A; tree t = (1,'2');",
      "#NEXUS begin trees; translate 1 A, 2 '1'; tree t = (A,1);",
      "#NEXUS begin taxa; dimensions ntax=3; taxlabels A B;",
      "(A,'B);",
      "(A,B[);",
      "(A,B ');",
      "(A,B C[);",
    )
  )
}

test "a bad byte after a closing quote isn't taken for a lost quote" {
  expect_refusal(`(A[&n="];"`, concat([[u8(0xe9)], "],B);"]), :not_utf8)
  expect_refusal("#NEXUS begin data; title 'a;b'", concat([[u8(0xe9)], ";"]), :not_utf8)
}

test "a byte-order mark takes no column" { expect_refusal("\u{feff}(A", [0xe9], :not_utf8) }

const nexus_lines: List<Text> = [
  "#NEXUS begin taxa;",
  "dimensions ntax=3;",
  "taxlabels A B 'C c';",
  "end;",
  "begin trees;",
  "translate 1 'C c', 2 B, 3 A;",
  `tree one = [&U] ((1:1e-3,2:2)[&set={"a",1},prob=0.9]:3,3:4);`,
  "title mine;",
  "tree two = ((1,3)95,2);",
  "end;",
  "begin trees;",
  "UTREE three = (1,(2,3)Node1/95);",
  "end;",
]

test "a lost semicolon never changes what a NEXUS file says" {
  trees = newick.read_all(nexus_lines.join("\n"), :detect)
  expect trees.size == 3

  line = each(0..nexus_lines.size)
  var lines = copy nexus_lines
  _ = lines[line].pop()
  if line == 0 {
    // This hides DIMENSIONS, which is only a check.
    expect newick.read_all(lines.join("\n"), :detect) == trees
  } else {
    expect newick.read_all(lines.join("\n"), :detect) fails ReadError { .. }
  }
}

test "a slip in a command is refused or changes nothing, in any layout" {
  gap = each(" ", "\n", "\r", "\r\n", "\n[note] ", "[note]")
  trees = newick.read_all(nexus_lines.join(gap), :detect)
  expect trees.size == 3

  for index, line in nexus_lines {
    // The line loses its semicolon, or one letter of its command.
    var places = List.filled_by(line.trim_suffix(";").cut(' ').0.size, at => at)
    places.push(line.size - 1)
    for at in places {
      var lines = copy nexus_lines
      lines[index] = line[..at] + line[at + 1..]
      found = newick.read_all(lines.join(gap), :detect) catch _ { continue }
      expect (lines[index], found) == (lines[index], trees)
    }
  }
}

const skipped_lines: List<Text> = [
  "begin characters;",
  `format gap=- symbols="01";`,
  "charstatelabels 1 tail/'long; thin' short;",
  "matrix A#1 0110 [one;] B 01(01)-;",
  "endblock;",
]

fn ends_in_quotes_or_comment(text: Str) -> Bool {
  text.count("'") % 2 == 1 or text.count("[") > text.count("]")
}

test "a NEXUS file that's cut anywhere is refused, or leaves the next file's trees alone" {
  header = each("#NEXUS", "#nexus", "#NeXuS")
  gap = each("\n", "", " ", "[note]", "\u{feff}")
  second = header + each(
    " begin taxa; taxlabels X Y Z; end; begin trees; tree t = (1,2,3); end;",
    "\nbegin trees;\ntree t = (1,2,3);\nend;",
    "; begin trees; tree t = (X,Y);",
  )

  whole = (nexus_lines[..4] + skipped_lines + nexus_lines[4..]).join("\n")
  for cut in "#NEXUS ".size..=whole.size {
    if ends_in_quotes_or_comment(whole[..cut]) { continue }

    first = whole[..cut] + gap
    if first.trim_suffix("\u{feff}").strip_suffix("'long; thin'") is some(before) {
      expect_refusal(before, first[before.size..] + second, :unclosed_quote)
      continue
    }

    // Alone, an unfinished command is refused at its end, where the header goes, or sooner.
    own_trees = newick.read_all(first, :detect) catch alone {
      expect newick.read_all(first + second, :detect) fails ReadError(error)
        and (first, error.line, error.column) == (first, alone.line, alone.column)

      continue
    }

    expect newick.read_all(first + second, :detect) == own_trees + [read_one(second)]
  }
}

test "a comment that has lost a character never hides a species" (seed: u32) {
  var rng = random.new(seed)
  comments = List.filled_by(4, _ => pick(edit rng, [
    `[&prob=1,prob(percent)="100",prob+-sd="100+-0"]`,
    `[&set={"a","b"},place = "New York" ]`,
    `[&&NHX:S="Apes":B=87]`,
    `[&note="the "real" one",empty=""]`,
    "[95]",
  ]))

  whole = annotated(comments)
  expect names(read_one(whole)) == ["", "", "A", "B", "C"]
  for index, comment in comments {
    for at in 0..comment.size {
      var left = copy comments
      left[index] = comment[..at] + comment[at + 1..]
      text = annotated(left)
      trees = newick.read_all(text, :detect) catch _ { continue }
      expect (text, trees.map(names)) == (text, [names(read_one(whole))])
    }
  }
}

fn annotated(comments: [Text]) -> Text {
  "((A{comments[0]},B{comments[1]}){comments[2]},C{comments[3]});"
}

// Some damage leaves valid text, which nothing could tell from what was meant.
test "any damage gives an error in the text, or trees that read back" (
  seed: u32,
  is_nexus: Bool,
  inner_labels: InnerLabels,
) {
  var rng = random.new(seed)
  whole = if is_nexus { nexus_lines.join("\n") } else { joined(random_tokens(seed)) }
  for _ in 0..20 {
    text = damaged(whole, edit rng)
    trees = newick.read_all(text, inner_labels) catch error {
      expect shown_lines(text).get(error.line - 1) is some(line)
        and 1 <= error.column <= line.char_count() + 1

      continue
    }

    for tree in trees {
      written = newick.write(tree, :as_given)
      again = read_one(written)
      expect newick.write(again, :as_given) == written
      expect names(again).sorted() == names(tree).sorted()
      expect supports(again).sorted() == supports(tree).sorted()
    }
  }
}

// Changes, removes or repeats a few characters.
fn damaged(text: Str, edit rng: Rng) -> Text {
  marks = "()[]\{\}'\",:;=&/%*#-.e1 \n\u{0}é".char_list()
  var parts = text.char_list().map(char => "{char}")
  for _ in 0..rng.between(1, 3) {
    edit part = parts[rng.below(parts.size)]
    mark = marks[rng.below(marks.size)]
    part = pick(edit rng, ["", "{mark}", "{mark}{part}", "{part}{part}"])
  }

  parts.join("")
}
