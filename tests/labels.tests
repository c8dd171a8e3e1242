import ../newick
import ./helpers { expect_refusal, names, read_one, supports }

test "an inner label is judged by its spelling" {
  (label, name, support) = each(
    ("95", "", "95"),
    ("0.987", "", "0.987"),
    ("1000", "", "1000"),
    ("95%", "", "95%"),
    ("95.2/100", "", "95.2/100"),
    ("/100/NA", "", "/100/NA"),
    ("'95/100'", "", "95/100"),
    ("Node2/95/100", "Node2", "95/100"),
    ("'95.0:g__Bacillus'", "g__Bacillus", "95.0"),
    ("Mammalia", "Mammalia", ""),
    ("'9606'", "9606", ""),
    ("H3/2009", "H3/2009", ""),
    ("'2:1 clade'", "2:1 clade", ""),
    ("NA", "NA", ""),
  )

  tree = read_one("((A,B){label},C,D);")
  expect tree.nodes[1].name == name and tree.edges[0].branch.support == support
}

test "a species is never a score" {
  tree = read_one("((1,2)95,3/4)100;", each(:detect, :scores))
  expect names(tree) == ["", "", "1", "2", "3/4"]
  expect supports(tree) == ["100", "95", "", "", ""]
  expect names(read_one("((1,2)95)3;")) == ["3", "", "1", "2"]
  expect names(read_one("((1,2)95)100;")) == ["100", "", "1", "2"]
}

test "a score on a root with one child isn't a species" {
  tree = read_one("(((A,B)95,C,D)80)100;", each(:detect, :scores))
  expect newick.write(tree, :outgroup(["A"])) == "(A,(B,(C,D)95));"
  expect names(read_one("((1,2)1){each("1", "0.98")};")) == ["", "", "1", "2"]
  expect names(read_one("((A,B)95)'100';")) == ["100", "", "A", "B"]
  expect names(read_one("((A,B))100;", :names)) == ["100", "", "A", "B"]
}

test "one numbered leaf is enough to make a species of the score on a root with one child" {
  expect newick.write(read_one("(((A,B)95,C,7))100;"), :outgroup(["A"])) == "(((100,7,C)95,B),A);"
  expect newick.write(read_one("(((A,B)95,C,D))100;"), :outgroup(["A"])) == "(A,(B,(C,D)95));"
}

test "with scores, a number on a root with one child is a score among numbered species too" {
  scored = read_one("((1:1,2:1,3:1)95:1)100;", :scores)
  expect newick.write(scored, :outgroup(["1"])) == "(1:0.5,(2:1,3:1):0.5);"
  expect supports(read_one("((1,2)95)3;", :scores)) == ["3", "95", "", ""]

  named = read_one("((1:1,2:1,3:1):1)'4';", :scores)
  expect newick.write(named, :outgroup(["1"])) == "(1:0.5,(2:1,3:1,4:1):0.5);"
}

test "a number on a root with one child is a species if a table has it and no leaf does" {
  tables = each("begin taxa; taxlabels A B C; begin trees;", "begin trees; translate 1 A,2 B,3 C;")
  (label, name, support) = each(("3", "C", ""), ("1", "", "1"), ("100", "", "100"))
  tree = read_one("#NEXUS {tables} tree t = ((1,2)95){label};", each(:detect, :scores))
  expect names(tree) == [name, "", "A", "B"] and tree.stem.support == support
}

test "a leaf has a root's number whether it's labelled by number or by name" {
  tables = each("begin taxa; taxlabels A B; begin trees;", "begin trees; translate 1 A, 2 B;")
  (a, b) = (each("A", "'A'", "1"), each("B", "2"))
  text = "#NEXUS\n{tables}\ntree t = (({a}:1,{b}:1)0.9:1)1;\nend;"
  tree = read_one(text, each(:detect, :scores))
  expect tree.stem.support == "1" and newick.write(tree, :outgroup(["B"])) == "(A:1,B:1);"
}

test "it's a leaf's species, and not its label, that's compared with the root's" {
  (entries, leaf, root) =
    each(("1 2, 2 C", "2", "2"), ("1 C, 2 C", "2", ""), ("1 A, 2 C", "C", "A"))
  tree = read_one("#NEXUS begin trees; translate {entries}; tree t = (({leaf},B))1;")
  expect names(tree) == [root, "", "C", "B"]
}

test "one tree can have both names and scores" {
  tree = read_one("((A,B)95,(C,D)Apes)root;")
  expect names(tree) == ["root", "", "A", "B", "Apes", "C", "D"]
  expect supports(tree) == ["", "95", "", "", "", "", ""]
}

test "numbers that count all the inner nodes are names" {
  first = each(0, 1, 4, 5)
  tree = read_one("((A,B){first + 2},(C,D){first}){first + 1};")
  expect names(tree) == ["{first + 1}", "{first + 2}", "A", "B", "{first}", "C", "D"]
  expect supports(tree).all(support => support.is_empty())
}

test "scores that happen to count the inner nodes are names too" {
  expect newick.write(read_one("((A,B)0,C,D)1;"), :outgroup(["A"])) == "(A,(B,(C,D)'1')'0');"
}

test "node ids are scores if the root has none, and win over a comment's score" {
  tree = read_one("((A,B)7[&posterior=0.9],C,(D,E)8[&posterior=0.8]);")
  expect newick.write(tree, :as_given) == "((A,B)7,C,(D,E)8);"
}

test "a root's number doesn't by itself make names of the rest" {
  (left, right, root) = each(("98", "99", "100"), ("1", "1", "1"), ("1000", "870", "1000"))
  expect supports(read_one("((A,B){left},(C,D){right}){root};"))
    == [root, left, "", "", right, "", ""]
}

test "numbers that may be ids are refused until the caller says what they are" {
  text = "((A,B)207598,C)9604;"
  expect_refusal(text.trim_suffix("9604;"), "9604;", :ambiguous_labels)
  expect names(read_one(text, :names)) == ["9604", "207598", "A", "B", "C"]
  expect supports(read_one(text, :scores)) == ["9604", "207598", "", "", ""]
}

test "the caller can make any label a score" {
  tree = read_one("((A,B)'[pp1=0.9;pp2=0.1]',C,D);", :scores)
  expect tree.nodes[1].name == "" and tree.edges[0].branch.support == "[pp1=0.9;pp2=0.1]"
  expect supports(read_one("((A,B)high,C);", :scores)) == ["", "high", "", "", ""]
}

test "with scores, a label wins even over the library's own key" {
  tree = read_one("((A,B)Apes[&support=95],C,D);", :scores)
  expect newick.write(tree, :as_given) == `((A,B)[&support="Apes"],C,D);`
}

test "a quoted label is a name when a comment states the score" {
  tree = read_one("((A,B)'1/2'[&support=],(C,D)Apes[&support=95]);")
  expect names(tree) == ["", "1/2", "A", "B", "Apes", "C", "D"]
  expect supports(tree) == ["", "", "", "", "95", "", ""]
}
