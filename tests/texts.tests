// Sound texts for other tests to damage. A tree is generated as tokens, so that a test knows what
// it's damaging.

import random { Rng }
import ./helpers { read_one }
import ./samples { pick }

pub type Kind = punctuation | bare_word | quoted_word | comment | length | blank

pub data Token { kind: Kind, text: Text }

fn add(edit tokens: List<Token>, kind: Kind, choices: [Str], edit rng: Rng) {
  if rng.below(4) == 0 {
    tokens.push(Token { kind: :blank, text: pick(edit rng, [" ", "\t", "\n", "\r", "\r\n"]) })
  }

  if not tokens.all(token => token.kind is :blank) and rng.below(6) == 0 {
    text = pick(edit rng, ["[it's;\né]", "[a[b];]", `[&a="];",prob=1]`])
    tokens.push(Token { kind: :comment, text })
  }

  tokens.push(Token { kind, text: pick(edit rng, choices) })
}

fn add_subtree(edit tokens: List<Token>, depth: Int, edit rng: Rng) {
  if depth > 0 {
    for index in 0..rng.between(1, 3) {
      add(edit tokens, :punctuation, [if index == 0 { "(" } else { "," }], edit rng)
      below = rng.below(depth)
      add_subtree(edit tokens, below, edit rng)
    }

    add(edit tokens, :punctuation, [")"], edit rng)
  }

  match rng.below(3) {
    0 => add(edit tokens, :bare_word, ["A", "Ærø", "🦠", "0.95"], edit rng)
    1 => add(edit tokens, :quoted_word, ["'a; b'", "'é\n['", `"it's (a,b);"`], edit rng)
    else => {}
  }

  if rng.below(2) == 0 {
    add(edit tokens, :punctuation, [":"], edit rng)
    add(edit tokens, :length, ["1", "0.25"], edit rng)
  }
}

pub fn random_tokens(seed: u32) -> List<Token> {
  var rng = random.new(seed), tokens = List<Token>()
  add_subtree(edit tokens, 3, edit rng)
  add(edit tokens, :punctuation, [";"], edit rng)
  _ = read_one(joined(tokens))
  tokens
}

pub fn joined(tokens: [Token]) -> Text { tokens.map(token => token.text).join("") }

// What comes before the tree.
pub table Opening | text: Str {
  nothing         | ""
  byte_order_mark | "\u{feff}"
  another_tree    | "(É,B);\n"
  joined_file     | "(É,B);\r\u{feff}"
  nexus           | "#NEXUS\nbegin trees;\n  tree t = "
}

// A file of three trees, with a command on each line.
pub const nexus_lines: List<Text> = [
  "#NEXUS begin taxa;",
  "dimensions ntax=3;",
  "taxlabels A B 'C c';",
  "end;",
  "begin trees;",
  "translate 1 'C c', 2 B, 3 A;",
  `tree one = [&U] ((1:1e-3,2:2)[&set={"a",1},prob=0.9]:3,3:4);`,
  "title mine;",
  "tree two = ((1,3)95,2);",
  "end;",
  "begin trees;",
  "UTREE three = (1,(2,3)Node1/95);",
  "end;",
]
