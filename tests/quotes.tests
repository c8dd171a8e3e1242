// A name means the same in either kind of quotes.

import ../newick
import ../src/labels { InnerLabels }
import ./helpers { expect_refusal, names, read_one }
import ./samples { quoted }

test "a comma in double quotes doesn't split a species" {
  expect newick.write(read_one(`("A,b":1,C:2,D:3);`), :outgroup(["C"])) == "(('A,b':1,D:3):1,C:1);"
}

test "a taxon in double quotes doesn't shift the others" {
  taxa = `begin taxa; taxlabels "Homo sapiens" Pan Gorilla; end;`
  tree = read_one("#NEXUS {taxa} begin trees; tree t = (1:1,2:2,3:3);")
  expect newick.write(tree, :as_given) == "(Gorilla:3,'Homo sapiens':1,Pan:2);"
}

test "a table's entries and a tree's name can be in double quotes" {
  text = """
    #NEXUS
    begin taxa; dimensions ntax=3; taxlabels "Homo sapiens" Pan Gorilla; end;
    begin trees;
    translate 1 "Homo sapiens", 2 Pan, 3 Gorilla;
    tree "run 1" = ((1:1,2:1):0.5,3:1.5);
    end;
    """

  tree = read_one(text)
  expect tree.name == "run 1"
  expect newick.write(tree, :as_given) == "(Gorilla:1.5,('Homo sapiens':1,Pan:1):0.5);"
}

test "a name that begins with a double quote is written in single quotes" {
  written = newick.write(read_one(`('"A',B,'C"',"x""y");`), :as_given)
  expect written == `('"A',B,C",x"y);`
  expect names(read_one(written)) == ["", `"A`, "B", `C"`, `x"y`]
}

test "a double quote that's never closed is refused" {
  expect_refusal("(A,", `"B,C);`, :unclosed_quote)
}

test "an inner label is judged alike in either kind of quotes" {
  text = `((A:1,B:1)"95/100":1,(C:1,D:1)"95":1,E:1);`.replace(`"`, each(`"`, "'"))
  expect newick.write(read_one(text), :outgroup(["A"]))
    == "(A:0.5,(B:1,((C:1,D:1)'95':1,E:1)95/100:1):0.5);"
}

// Returns every text of up to three of these characters.
fn short_texts(alphabet: Str) -> List<Text> {
  var texts: List<Text> = [""]
  for _ in 0..3 {
    texts = [""] + texts.flat_map(text => alphabet.char_list().map(char => "{text}{char}"))
  }

  texts
}

const awkward = `"' ,;:([]=é`

// Each place where a text can have a name, which goes between `before` and `after`.
table Place   | before: Str                            | after: Str {
  only_node   | ""                                     | ";"
  leaf        | "(A,"                                  | ":1);"
  inner_node  | "((A,B)"                               | ":1,C);"
  root        | "((A,B))"                              | ";"
  nexus_leaf  | "#NEXUS begin trees; tree t = (A,"     | ");"
  tree_name   | "#NEXUS begin trees; tree * "          | "=(A,B);"
  taxon       | "#NEXUS begin taxa; taxlabels A "      | " B; begin trees; tree t = (1,2,3);"
  translation | "#NEXUS begin trees; translate 1 A,2 " | ",3 B; tree t = (1,2,3);"
}

fn Place.text(self, word: Str) -> Text { @before + word + @after }

test "any name can be in either kind of quotes, in any place, and reads back" {
  place = each(Place.all)
  quote = each("'", `"`)
  for name in short_texts(awkward) {
    var expected = read_one(place.text("X"))
    if expected.name == "X" { expected.name = name }
    if edit expected.nodes.first_where(node => node.name == "X") is some(node) { node.name = name }

    expect read_one(place.text(quoted(name, quote))) == expected
    expect names(read_one(newick.write(expected, :as_given))).sorted() == names(expected).sorted()
  }
}

test "any score can be in either kind of quotes in a comment, and reads back" {
  quote = each("'", `"`)
  for score in short_texts(`' ,:={1é`) {
    tree = read_one("(A[&support={quoted(score, quote)},n=1],B);")
    expect tree.edges[0].branch.support == score
    expect read_one(newick.write(tree, :as_given)).edges[0].branch.support == score
  }
}

fn expect_quotes_alike(place: Place, label: Str) {
  inner_labels = each(InnerLabels.all)
  expect read_one(place.text(quoted(label, `"`)), inner_labels)
    == read_one(place.text(quoted(label, "'")), inner_labels)
}

test "a label that may be a score means the same in either kind of quotes" {
  label = each("0.95", "95%", "95/100", "Node1/95", "95:g__X", "[q1=0.9]", "End")
  expect_quotes_alike(each(Place.all), label)
}

test "a label that may be a key means the same in either kind of quotes" {
  expect_quotes_alike(each(Place.all.filter(place => place is not :taxon)), "1")
}

test "a taxon that's named by another's number is refused in either kind of quotes" {
  taxa = "#NEXUS begin taxa; taxlabels A {quoted("1", each(`"`, "'"))} B;"
  expect_refusal(
    "{taxa} begin trees; tree t = (",
    "1,2,3);",
    :ambiguous_species,
    each(InnerLabels.all),
  )
}

test "a key is found whichever quotes it has in the table and in the tree" {
  (in_table, in_tree) = (each("'", `"`), each("'", `"`))
  for key in short_texts(awkward) {
    entries = "translate {quoted(key, in_table)} A, 2 B;"
    expect names(read_one("#NEXUS begin trees; {entries} tree t = ({quoted(key, in_tree)},2);"))
      == ["", "A", "B"]
  }
}

test "a quote that's never closed is refused where it opens, in any place" {
  place = each(Place.all)
  quote = each("'", `"`)
  for name in short_texts(awkward) {
    unclosed = quoted(name, quote).trim_suffix(quote)
    expect_refusal(place.before, unclosed + place.after, :unclosed_quote)
  }
}

test "a quote later in a word means itself, in any place" {
  place = each(Place.all)
  for ending in short_texts(`"'b`) {
    expect read_one(place.text("a{ending}")) == read_one(place.text(quoted("a{ending}", "'")))
  }
}

test "a double quote hides nothing in a comment, or in what's skipped" {
  (before, after) = each(
    ("[", "]"),
    ("", ";"),
    ("title ", ";"),
    ("begin paup; ", "; begin trees;"),
    ("begin data; taxlabels ", "; begin trees;"),
    ("begin taxa; dimensions ntax=", "2; begin trees;"),
    ("begin ", "; begin trees;"),
  )

  for words in short_texts(`"a `) {
    part = "{before}{words}{after} tree t = (A,B);"
    expect newick.read_all("#NEXUS begin trees; {part} {part}", :detect).map(names)
      == [["", "A", "B"], ["", "A", "B"]]
  }
}
