// Generates NEXUS commands that are skipped, and checks that they leave the trees alone.

import random { Rng }
import ../newick
import ./helpers { expect_refusal, names, read_one }
import ./samples { pick, quoted }

// Each of these can come straight before a quoted word, and straight after one.
const separators: List<Text> =
  [" ", "\t", "\r", "\n", "[it's;]"] + `(){}/\,:=*+-<>`.char_list().map(char => "{char}")

fn random_word(edit rng: Rng) -> Text {
  if rng.below(3) == 0 {
    return pick(edit rng, ["", "A", "5'end", "3'", "é'", "a_'", "#'", `"'`])
  }

  var word = ""
  for _ in 0..rng.below(4) {
    word.add(pick(edit rng, ["a", " ", "'", "(b)", "[", "-", ";", "; end;", "#NEXUS", "\n"]))
  }

  quoted(word, "'")
}

// Even a command's first word may be quoted, or have a quoted word joined to it.
fn random_block(edit rng: Rng) -> Text {
  var block = "begin notes;"
  for _ in 0..rng.below(4) {
    block.add(random_word(edit rng))
    for _ in 0..rng.below(5) {
      block.add(separators[rng.below(separators.size)])
      block.add(random_word(edit rng))
    }

    block.add(";")
  }

  "{block} end;"
}

test "a valid block that's skipped never changes the trees" (seed: u32) {
  blocks = [
    "#NEXUS begin taxa; taxlabels A B 'C (wild)'; end;",
    "begin trees; tree 'best tree' = (1,2,3); end;",
    "begin trees; tree t = (A,'C (wild)'); end;",
  ]

  trees = newick.read_all(blocks.join(""), :detect)
  expect trees.size == 2

  var rng = random.new(seed)
  for _ in 0..10 {
    text = blocks.map(block => block + random_block(edit rng)).join("")
    expect (text, newick.read_all(text, :detect)) == (text, trees)
  }
}

test "a lost closing quote is refused at the opening one, after any punctuation" {
  start = each("begin data; matrix A", "begin data; matrix", "begin taxa; dimensions x")
  for separator in separators {
    rest = "'C c 1; end; begin trees; tree t = (A,'C c'); end;"
    expect_refusal("#NEXUS {start}{separator}", rest, :unclosed_quote)
  }
}

test "only white space or punctuation can follow a quoted word that holds a semicolon" {
  before = "#NEXUS begin trees; title "
  for code in 0..256 {
    next = "{Char(u8(code))}"
    if next[..] is "'" | "[" | "," { continue }  // These mean something of their own here.

    after = "{next} ; tree t = (A,B);"
    expect names(read_one("{before}'a b'{after}")) == ["", "A", "B"]
    if code is 9..=13 or ` ()]{}/\;:=*+-<>`.contains(next) {
      expect names(read_one("{before}'a;b'{after}")) == ["", "A", "B"]
    } else {
      expect_refusal(before, "'a;b'{after}", :unclosed_quote)
    }
  }
}
