// Puts a byte that isn't UTF-8 at every place, and checks what's visited and what's refused.

import random
import ../newick
import ../src/errors { ReadError }
import ../src/tree { Tree }
import ./helpers { error_after, expect_refusal }
import ./texts { Opening, joined, random_tokens }

test "a byte that isn't UTF-8 is refused where it is" (seed: u32, opening: Opening) {
  text = opening.text + joined(random_tokens(seed))
  var before = ""
  for char in text.chars {
    expect_refusal(before, concat([[u8(0xe9)], text[before.size..]]), :not_utf8)
    before.push_char(char)
  }
}

// Returns the trees that are visited, and the error that follows them.
fn visited(text: [u8]) -> (List<Tree>, ReadError?) {
  var trees = List<Tree>()
  newick.read_each(text, :detect, tree => {
    trees.push(tree)
    true
  }) catch error {
    return (trees, error)
  }

  (trees, none)
}

test "every tree that ends before a bad byte is visited first" (seed: u32, is_nexus: Bool) {
  var rng = random.new(seed), ends = List<Size>()
  var text = if is_nexus { "#NEXUS begin trees; title 'a;b';" } else { "" }
  for index in 0..3 {
    if is_nexus { text.add("\ntree t = ") }
    text.add(joined(random_tokens(seed +% u32(index))))
    ends.push(text.size)
  }

  text.add(" [the; end] ")
  trees = newick.read_all(text, :detect)
  var before = ""
  for char in text.chars {
    bad_byte = u8(rng.between(0x80, 0xff))
    sound = trees[..ends.count(end => end <= before.size)]
    (found, error) = visited(concat([before, [bad_byte], text[before.size..]]))
    expect found == sound and error == error_after(before, :not_utf8)
    before.push_char(char)
  }
}

// `damaged` ends with the semicolon of the tree or command that has the damage.
fn expect_damage_before_bad_byte(damaged: Str) {
  (trees, error) = visited(damaged)
  expect error is not none
  expect visited(concat([damaged, [u8(0xe9)]])) == (trees, error)

  unfinished = damaged.trim_suffix(";")
  expect visited(concat([unfinished, [u8(0xe9)], ";"]))
    == (trees, error_after(unfinished, :not_utf8))
}

test "damage is reported just if its tree ends before a bad byte" (seed: u32, opening: Opening) {
  tokens = random_tokens(seed)
  for index in 0..tokens.size {
    expect_damage_before_bad_byte(
      "{opening.text}{joined(tokens[..index])}]{joined(tokens[index..])}"
    )
  }
}

test "no kind of damage is hidden by a bad byte after its semicolon" {
  expect_damage_before_bad_byte(
    each(
      "(A,B); (A,B C,'D;'[;]);",
      "(A:x,B);",
      "(A,(B,C);",
      `(A[&n="x],B[&n="y"]);`,
      "((A,B)207598,C)9604;",
      "#NEXUS begin trees; tree t = ;",
      "#NEXUS begin trees; tree t = (A,B) end;",
      "#NEXUS begin trees; end;(A,B);",
      "#NEXUS begin trees; translate 1 A; tree t = (1,'2');",
      "#NEXUS begin trees; translate 1 A, 2 '1'; tree t = (A,1);",
      "#NEXUS begin taxa; dimensions ntax=3; taxlabels A B;",
      "(A,'B);",
      "(A,B[);",
      "(A,B ');",
      "(A,B C[);",
    )
  )
}

test "a bad byte after a closing quote isn't taken for a lost quote" {
  expect_refusal(`(A[&n="];"`, concat([[u8(0xe9)], "],B);"]), :not_utf8)
  expect_refusal("#NEXUS begin data; title 'a;b'", concat([[u8(0xe9)], ";"]), :not_utf8)
}

test "a byte-order mark takes no column" { expect_refusal("\u{feff}(A", [0xe9], :not_utf8) }
