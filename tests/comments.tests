// Scores in comments. The hand-picked cases come first. The rest generate comments in other
// programs' forms, from fields whose meaning is known.

import random { Rng }
import ../newick
import ./helpers { names, read_one, supports }
import ./samples { pick, quoted }

test "a score in a comment belongs to the branch" {
  (ending, support) = each(
    ("[&height_95%_HPD=\{1.5,2.5},posterior=0.98,rate=1]:1", "0.98"),
    (`[&prob=9.8e-01,prob(percent)="98"]:1[&length_mean=1]`, "9.8e-01"),
    (`[&label="95/80",gCF="70"]:1`, "95/80"),
    (`[&note="],prob=1",set={"]","["},prob=0.5]`, "0.5"),
    (`[&label=7, posterior = 0.5]`, "0.5"),
    (":1[&&NHX:S=Apes:B=87]", "87"),
    (":1[87]", "87"),
    (":1[ ][ 8 7 ][ 87 trees ]", ""),
    ("95[&prob=0.5]", "95"),
    (`[&support="a ""b"" ]"]`, `a "b" ]`),
    (`[&label=Apes,height=2,size=5"]`, ""),
    ("[prob=0.5]", ""),
    (`[&set={"a,posterior=7,b"},counts={a=1,prob=7,b=2}]`, ""),
    (`[&note = "],posterior=7,", prob = "0.5"]`, "0.5"),
    (`[&prob=0.5,unclosed={a,posterior=7]`, "0.5"),
    (`[&&NHX:S={:B=87]`, "87"),
    (`[&"a,prob=7,b"=1,{a,prob=7,b}]`, ""),
    (`[&"prob"=0.5]`, "0.5"),
    ("[&note='x,posterior=0.1,y',posterior=0.9]", "0.9"),
    ("[&posterior='0.9']", "0.9"),
    ("[&gene=5'end,posterior=0.9,x=3']", "0.9"),
    ("[&note='tis,posterior=0.9]", "0.9"),
  )

  tree = read_one("((A,B){ending},C,D);")
  expect tree.nodes[1].name == "" and tree.edges[0].branch.support == support
}

test "blanks don't hide a score in a comment" {
  tree = read_one("((A:1,B:1):1[ 95 ],C:1,D:1);")
  expect newick.write(tree, :outgroup(["A"])) == "(A:0.5,(B:1,(C:1,D:1)95:1):0.5);"
  expect tree.edges[0].branch.comments == [" 95 "]
}

test "only the library's own key scores a species or the root" {
  expect supports(read_one("(A[&prob=1],B:1[7],C[&support=95])[0.5];")) == ["", "", "", "95"]
}

// `is_score` is whether the value looks like one.
data Field { key: Text, value: Text, is_score: Bool }

// These are in the order that NOTES.md gives.
const score_keys: List<Text> = ["support", "posterior", "prob", "bootstrap", "B", "label"]
const other_keys: List<Text> = ["height_95%_HPD", "prob(percent)", "prob_range", "b", "!name"]

fn random_score(edit rng: Rng) -> Text {
  number = rng.below(1000)
  pick(edit rng, ["{number}", "0.{number}", "9.{number}e-01", "{number}%", "{number}/NA/80"])
}

fn padded(text: Str, edit rng: Rng) -> Text {
  blanks = ["", "", "", " ", "\t", "\n", "\r", " \r\n\t "]
  "{pick(edit rng, blanks)}{text}{pick(edit rng, blanks)}"
}

fn random_fields(edit rng: Rng) -> List<Field> {
  count = rng.below(7)
  var fields = List<Field>()
  for key in rng.sample(score_keys + other_keys, count) {
    is_score = rng.below(3) != 0
    value = if is_score { random_score(edit rng) } else { pick(edit rng, ["Apes", "NA", "1.2.3"]) }
    fields.push(Field { key, value, is_score })
  }

  fields
}

// Each of these is one key or value, though it seems to hold a score or to end the comment.
const decoys: List<Text> = [
  `{1.5,2.5}`,
  `{{1,2},{3,4}}`,
  `{a=1,prob=7,b=2}`,
  `{{a,b},support=7,c}`,
  `"a,prob=7,b"`,
  `"say "",support=7,"" ]"`,
  `"{"`,
  `{"]","["}`,
  `{"a,posterior=7,b"}`,
  `{"a","},prob=7,"}`,
  `{"{"}`,
  `5"`,
]

// Only a field's value can be in single quotes.
fn single_quoted_note(separator: Str, edit rng: Rng) -> Text {
  var parts = List<Text>()
  for _ in 0..rng.below(5) {
    parts.push(pick(edit rng, ["support=7", "B=7", "it's", "'", "\{", ""]))
  }

  "note={padded(quoted(parts.join(separator), "'"), edit rng)}"
}

fn in_style_of_beast(fields: [Field], edit rng: Rng) -> Text {
  var parts = List<Text>()
  for field in fields {
    equals = pick(edit rng, ["=", "=", " = "])
    quote = pick(edit rng, ["", "", `"`, "'"])
    key = pick(edit rng, [field.key, field.key, "\"{field.key}\""])
    decoy = decoys[rng.below(decoys.size)]
    if rng.below(3) == 0 { parts.push("note{equals}{decoy}") }
    if rng.below(6) == 0 { parts.push(pick(edit rng, [decoy, "{decoy}{equals}1"])) }
    if rng.below(4) == 0 { parts.push(single_quoted_note(",", edit rng)) }
    if rng.below(8) == 0 { parts.push("flag") }
    value = padded("{quote}{field.value}{quote}", edit rng)
    parts.push("{key}{equals}{value}")
  }

  "[&{parts.join(pick(edit rng, [",", ", "]))}]"
}

fn in_style_of_nhx(fields: [Field], edit rng: Rng) -> Text {
  var parts = List<Text>()
  for field in fields {
    quote = pick(edit rng, ["", "", "'"])
    if rng.below(4) == 0 { parts.push(single_quoted_note(":", edit rng)) }
    parts.push("{field.key}={padded("{quote}{field.value}{quote}", edit rng)}")
  }

  "[&&NHX:{parts.join(":")}]"
}

fn comment(fields: [Field], edit rng: Rng) -> Text {
  if rng.below(3) == 0 {
    in_style_of_nhx(fields, edit rng)
  } else {
    in_style_of_beast(fields, edit rng)
  }
}

fn best_score(fields: [Field]) -> Text? {
  scores = fields.filter(field => field.key == "support" or field.is_score)
  score_keys.filter_map(key => scores.first_where(field => field.key == key)?.value).first()
}

test "the best score is found among any other fields" (seed: u32) {
  var rng = random.new(seed)
  for _ in 0..10 {
    fields = random_fields(edit rng)
    label = if rng.below(5) == 0 { random_score(edit rng) } else { "" }
    bare = if rng.below(3) == 0 { random_score(edit rng) } else { "" }

    // A comment can come before the colon, after it, or after the length.
    cut = rng.between(0, fields.size)
    var comments = [
      comment(fields[..cut], edit rng),
      comment(fields[cut..], edit rng),
      "[{padded(bare, edit rng)}]",
    ]
    rng.shuffle(edit comments)
    ending = "{comments[0]}:{comments[1]}1{comments[2]}"

    stated = fields.first_where(field => field.key == "support")?.value else ""
    inner = if label != "" { label } else { best_score(fields) else bare }
    tree = read_one("((A{ending},B){label}{ending},C){ending};")
    expect (ending, supports(tree)) == (ending, [stated, inner, stated, "", ""])

    returned = tree.nodes[1].comments + tree.edges[0].branch.comments
    expect returned.map(text => "[{text}]") == comments
  }
}

test "any other single quote means itself, and hides no score" {
  (opening, separator) = each(("&", ","), ("&&NHX:", ":"))
  (before, after) = each(
    ("a=5'end", "b=3'"),
    ("a='tis", "b=1"),
    ("a='tis", "b='x'"),
    ("a='tis", "b=x''"),
    ("a='tis", "b=x' y"),
    ("a='x'y", "b=3'"),
    ("'a", "b'"),
    ("a=\{'x}", "b=3'"),
  )

  tree = read_one("((A,B)[{opening}{before}{separator}B=95{separator}{after}],C);")
  expect supports(tree) == ["", "95", "", "", ""]
}

test "single quotes never change where a comment ends" {
  tree = read_one("(A[&support='x],B[&support=y'],C[&support='[z]']);")
  expect supports(tree) == ["", "'x", "y'", "[z]"]
}

test "a comment that has lost a character never hides a species" (seed: u32) {
  var rng = random.new(seed)
  comments = List.filled_by(4, _ => pick(edit rng, [
    `[&prob=1,prob(percent)="100",prob+-sd="100+-0"]`,
    `[&set={"a","b"},place = "New York" ]`,
    `[&&NHX:S="Apes":B=87]`,
    `[&note="the "real" one",empty=""]`,
    "[95]",
  ]))

  whole = annotated(comments)
  expect names(read_one(whole)) == ["", "", "A", "B", "C"]
  for index, comment in comments {
    for at in 0..comment.size {
      var left = copy comments
      left[index] = comment[..at] + comment[at + 1..]
      text = annotated(left)
      trees = newick.read_all(text, :detect) catch _ { continue }
      expect (text, trees.map(names)) == (text, [names(read_one(whole))])
    }
  }
}

fn annotated(comments: [Text]) -> Text {
  "((A{comments[0]},B{comments[1]}){comments[2]},C{comments[3]});"
}
