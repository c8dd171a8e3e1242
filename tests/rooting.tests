import ../newick
import ../src/rooting { Root }
import ../src/tree { WriteError }
import ./helpers { read_one }

fn rerooted(text: Str, root: Root) -> Text { newick.write(read_one(text), root) }

test "scores stay with their branches, and names with their nodes" {
  expect rerooted("(((A:1,B:2)90:3,C:4)80:5,D:6,E:7);", :node(2))
    == "(A:1,B:2,(C:4,(D:6,E:7)80:5)90:3);"

  expect rerooted("(((A:1,B:2)x:3,C:4)y:5,D:6,E:7)z;", :node(2))
    == "(A:1,B:2,(C:4,(D:6,E:7)z:5)y:3)x;"
}

test "ASTRAL's scores, and those with a part that's not a number, stay with their branches" {
  expect rerooted("((A,B)'[pp1=0.9;pp2=0.1;pp3=0]',C,D);", :node(1))
    == `(A,B,(C,D)[&support="[pp1=0.9;pp2=0.1;pp3=0]"]);`

  expect rerooted("((A,B)95/nan,C,D);", :node(1)) == "(A,B,(C,D)95/nan);"
}

test "a root on an edge halves its length, and both halves have its score" {
  expect rerooted("((A:1,B:2)90:0.3,C:4,D:5);", :edge(0)) == "((A:1,B:2)90:0.15,(C:4,D:5)90:0.15);"
  expect rerooted("((A,B)90,C,D);", :edge(0)) == "((A,B)90,(C,D)90);"
}

test "the old root's two edges become one" {
  (left, right) = each(("90", "90"), ("90", ""), ("", "90"))
  text = "((A:1,B:2){left}:0.1,(C:3,D:4){right}:0.2);"
  expect rerooted(text, :node(1)) == "(A:1,B:2,(C:3,D:4)90:0.3);"
  expect rerooted(text, :edge(each(0, 3))) == "((A:1,B:2)90:0.15,(C:3,D:4)90:0.15);"
}

test "a score is kept when its branch ends up leading to one species" {
  expect rerooted("(A:1,(B:1,C:1)95:1);", :node(2)) == "(A[&support=95]:2,B:1,C:1);"
}

test "the old root stays if removing it would lose something" {
  expect rerooted("((A,B)90,(C,D)80);", :node(1)) == "(A,B,((C,D)80)90);"
  expect rerooted("((A,B):1,(C,D):2)Top;", :node(1)) == "(A,B,((C,D):2)Top:1);"
  expect rerooted("((A,B):1,(C,D));", :node(1)) == "(A,B,((C,D)):1);"
  expect rerooted("((A,B):0.0,(C,D));", :node(1)) == "(A,B,(C,D));"
}

test "the stem is only written from the tree's own root" {
  text = "((A:1,B:2):3,C:4):9;"
  expect rerooted(text, each(Root.as_given, Root.node(0))) == text
  expect rerooted(text, :node(1)) == "(A:1,B:2,C:7);"
}

test "nodes above the first fork don't become species" {
  text = "((((A:1,B:2):3,C:4):8)x:9);"
  expect rerooted(text, :node(3)) == "(A:1,B:2,C:7);"
  expect rerooted(text, :node(2)) == "((A:1,B:2):3,C:4);"
  expect rerooted(
    text,
    each(Root.node(1), Root.edge(0), Root.edge(1)),
  ) fails WriteError.root_is_above_all_species
}

test "a species that was the root becomes a leaf" {
  expect rerooted("((B:2,C:3):1)A;", :node(1)) == "(A:1,B:2,C:3);"
}

test "a root has to be in the tree, and can't be a leaf" {
  expect rerooted("(A,B);", :node(3)) fails WriteError.no_such_node(3)
  expect rerooted("(A,B);", :edge(2)) fails WriteError.no_such_edge(2)
  expect rerooted("(A,B);", :node(1)) fails WriteError.root_is_a_species
}

test "an outgroup gives the same text wherever the tree was rooted" {
  text = each(
    "((A:1,B:2)90:3,C:4,(D:5,E:6)70:7);",
    "(E:6,D:5,(C:4,(B:2,A:1)90:3)70:7);",
    "(A:0.9,(B:2,(C:4,(D:5,E:6)70:7)90:3):0.1);",
    "((A:1,B:2)90:1,(C:4,(D:5,E:6)70:7):2):0.0;",
  )

  expect rerooted(text, :outgroup(["D"])) == "((((A:1,B:2)90:3,C:4)70:7,E:6):2.5,D:2.5);"
  expect rerooted(text, each(Root.outgroup(["B", "A", "B"]), Root.outgroup(["C", "D", "E"])))
    == "((A:1,B:2)90:1.5,(C:4,(D:5,E:6)70:7)90:1.5);"
}

test "an old root that has to stay can be the outgroup's root" {
  text = each("((A,B)90:1,(C,D)80:2);", "((A,B):1,(C,D):2)Top;", "((A,B),C)Top:9;")
  expect rerooted(text, :outgroup(["A", "B"])) == text
}

test "the smallest trees have outgroups" {
  expect rerooted(each("(A:1,B:2);", "(A:3)B;", "((A:1,B:2):5);"), :outgroup(["B"]))
    == "(A:1.5,B:1.5);"
}

test "a repeated name stands for all the species that have it" {
  expect rerooted("((A,A),B,C);", :outgroup(["A"])) == "((A,A),(B,C));"
  expect rerooted("((A,B),A,C);", :outgroup(["A"])) fails WriteError.outgroup_is_not_a_branch
}

test "an outgroup has to be the species on one side of a branch" {
  text = "((A,B)x,C,D,E);"
  expect rerooted(text, :outgroup(["A", "x"])) fails WriteError(error)
    and error == :no_such_species("x")

  expect rerooted(
    text,
    each(Root.outgroup(["A", "C"]), Root.outgroup(["C", "D"])),
  ) fails WriteError.outgroup_is_not_a_branch

  expect rerooted(
    text,
    each(Root.outgroup([]), Root.outgroup(["A", "B", "C", "D", "E"])),
  ) fails WriteError.root_is_above_all_species

  expect rerooted(each("A;", "(A);"), :outgroup(["A"])) fails WriteError.root_is_above_all_species
}
