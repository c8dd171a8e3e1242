import ../newick
import ../src/tree { Branch, Edge, Node, Tree, WriteError }
import ./helpers { names, read_one, supports }

fn standard(text: Str) -> Text { newick.write(read_one(text), :as_given) }

test "children are ordered by the first name among their species" {
  expect standard("((D,B)x,C,(E,(a,A))z);") == "(((A,a),E)z,(B,D)x,C);"
}

test "repeated and missing names have a standard order too" {
  expect standard(each("(((,):2,),,((,):1,));", "((,(,):1),(,(,):2),);")) == "(,(,(,):1),(,(,):2));"
  expect standard(each("((A,C),(B,A),A:2,A:1);", "(A:1,(A,B),A:2,(C,A));"))
    == "(A:1,A:2,(A,B),(A,C));"
}

test "lengths are spelled one way, scores are left alone, and comments are left out" {
  expect standard("[&R] (B[x]:1.50,(A:1e-3,C:-0.0)0.950:2E1):0.0;")
    == "((A:0.001,C:0)0.950:20,B:1.5):0;"
  expect standard("((A,B)[&posterior=0.9,height=2]:1,C);") == "((A,B)0.9:1,C);"
}

test "a name is quoted only if it has to be" {
  expect standard("('a_b',O'Brien,'c d',12,(x,y)'12','É');")
    == "(12,'O''Brien',a_b,'c d',(x,y)'12',É);"

  expect standard("'';") == "'';"
}

test "a score that can't be a label goes in a comment" {
  expect standard("((A,B)Node2/95:1,C[&support=80])100;")
    == "((A,B)Node2[&support=95]:1,C[&support=80])[&support=100];"
}

// Returns a tree that has this name and score on its root, on an inner node and on a leaf.
fn labeled_everywhere(name: Str, support: Str) -> Tree {
  branch = Branch { support }
  Tree {
    nodes: [Node { name }, Node { name }, Node { name }],
    edges: [Edge { parent: 0, child: 1, branch }, Edge { parent: 1, child: 2, branch }],
    stem: branch,
  }
}

fn expect_to_read_back(tree: Tree) {
  again = read_one(newick.write(tree, :as_given))
  expect names(again) == names(tree) and supports(again) == supports(tree)
}

test "any name and score read back" (name: Text, support: Text) {
  expect_to_read_back(labeled_everywhere(name, support))
  expect_to_read_back(Tree { nodes: [Node { name }], edges: [], stem: Branch { support } })
}

test "names and scores that look like something else read back" {
  spellings = [
    "", "1", "1/2", "5%", "Node1/2", "9:g__X", "[q1=1]", "'", "\"", " ", "]", "[", "a,prob=1",
    "=\"[",
  ]
  expect_to_read_back(labeled_everywhere(each(spellings), each(spellings)))
}

fn tree_of(size: Size, root: Size, edges: [(Size, Size)]) -> Tree {
  Tree {
    nodes: List.filled_by(size, node => Node { name: "n{node}" }),
    edges: edges.map(((parent, child)) => Edge { parent, child }),
    root,
  }
}

test "a caller's own tree can be numbered in any way" {
  expect newick.write(tree_of(5, 4, [(3, 1), (4, 2), (3, 0), (4, 3)]), :as_given)
    == "((n0,n1)n3,n2)n4;"
}

test "edges that don't make a tree are refused" {
  tree = each(
    tree_of(0, 0, []),
    tree_of(2, 2, [(0, 1)]),
    tree_of(2, 0, [(0, 2)]),
    tree_of(2, 0, [(2, 1)]),
    tree_of(2, 0, [(1, 0)]),
    tree_of(2, 0, [(1, 1)]),
    tree_of(3, 0, [(0, 1)]),
    tree_of(3, 0, [(0, 1), (0, 1)]),
    tree_of(3, 0, [(1, 2), (2, 1)]),
  )

  expect newick.write(tree, :as_given) fails WriteError.not_a_tree
}

test "a length that isn't a decimal is refused" {
  var tree = read_one("(A,B);")
  tree.edges[1].branch.length = "1,5"
  expect newick.write(tree, :as_given) fails WriteError(error) and error == :bad_length("1,5")
}
