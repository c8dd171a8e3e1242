import ../newick
import ../src/choices { Rooted }
import ../src/rooting { Root }
import ./helpers { expect_score_once, read_one }

fn once(text: Str, root: Root = :as_given) -> Text { newick.write(read_one(text), root, :once) }

test "a root in a branch has its score on the first half, but only on request" {
  text = "((B:0.2,A:0.1)95:0.3,C:0.4,D:0.5);"
  root = each(Root.outgroup(["C", "D"]), Root.edge(0))
  expect once(text, root) == "((A:0.1,B:0.2)95:0.15,(C:0.4,D:0.5):0.15);"
  expect newick.write(read_one(text), root) == "((A:0.1,B:0.2)95:0.15,(C:0.4,D:0.5)95:0.15);"
}

test "the same score stays on a branch farther down" {
  expect once("((A:1,B:1)90:4,(C:1,D:1)90:1,E:1);", :midpoint)
    == "((A:1,B:1)90:2.5,((C:1,D:1)90:1,E:1):1.5);"
}

test "a root that doesn't have two children is left alone" {
  text = each("((A:1,B:1)90:4,(C:1,D:1)90:1,E:1);", "(((A,B)90,(C,D)90)90);", "'A';")
  expect once(text) == text
}

test "a score in a comment is written once too" {
  expect once("((D,C)Apes[&posterior=0.98],(B,A)[&posterior=0.98]);") == "((A,B)0.98,(C,D)Apes);"
  expect once("((D,C)95,(B,A)Apes[95]);") == "((A,B)Apes[&support=95],(C,D));"
}

test "a node with two edges can be the root" {
  expect once("(((A,B)90)x[90],C,D);", :node(1)) == "((A,B)90,(C,D))x;"
}

test "a score that only one child had goes on the first, even if that's a species" {
  expect once(each("((A,B)90,(C,D));", "((A,B),(C,D)90);")) == "((A,B)90,(C,D));"
  expect once("(A,(B,C)95);") == "(A[&support=95],(B,C));"
  expect once("((A,B)95,95);") == "(95[&support=95],(A,B));"
}

test "two different scores both stay, and so does the root's own" {
  text = each("((A,B)90,(C,D)80);", "((A,B)100,(C,D)100.0);", "((A,B)90,(C,D))[&support=90];")
  expect once(text) == text
}

test "a name that looks like a score is still a name without its score" {
  expect once("((A,B)90,(C,D)'1/2'[&support=90]);") == `((A,B)90,(C,D)'1/2'[&support=""]);`
}

test "children keep their order, even where scores decide it" {
  expect once(each("((A,B)90,(A,C)90);", "((A,C)90,(A,B)90);")) == "((A,B)90,(A,C));"
  expect once(each("((A,B)90,(A,C));", "((A,C),(A,B)90);")) == "((A,C)90,(A,B));"
}

// These share their first name, and a species named 9 is spelled like a score of 9.
fn any_alike_child() -> Text {
  subtree = each("9", "(9,B)", "(9,C)", "(9,B)'9'")
  score = each("", "[&support=9]", "[&support=8]")
  length = each("", ":1")
  "{subtree}{score}{length}"
}

test "any two children that are alike follow the plain model, in either order" {
  (a, b) = (any_alike_child(), any_alike_child())
  text = "({a},{b});"
  expect_score_once(read_one(once(text)), read_one(newick.write(read_one(text), :as_given)))
  expect once("({b},{a});") == once(text)
}

test "a list of choices writes the score once" {
  tree = read_one("((O1:1,O2:1)88.5/97:2,A:1,B:3);")
  expect newick.write_first_fit(tree, [:group(["X"]), :group(["O1", "O2", "O3"])], :once)
    == Rooted { text: "((A:1,B:3)88.5/97:1,(O1:1,O2:1):1);", choice: 1, ignored: ["O3"] }
}
