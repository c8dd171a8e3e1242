import ../newick
import ../src/errors { Problem, ReadError }
import ../src/tree { Branch, Edge }
import ./helpers { names, read_one }

test "a tree becomes nodes and edges" {
  tree = read_one("(A:0.10,(B:1e-06,C)Apes:-2)Top:0.0;")
  expect names(tree) == ["Top", "A", "Apes", "B", "C"]
  expect tree.root == 0 and tree.stem == Branch { length: "0.0" }
  expect tree.edges == [
    Edge { parent: 0, child: 1, branch: Branch { length: "0.10" } },
    Edge { parent: 0, child: 2, branch: Branch { length: "-2" } },
    Edge { parent: 2, child: 3, branch: Branch { length: "1e-06" } },
    Edge { parent: 2, child: 4 },
  ]
}

test "names may be quoted, missing or repeated" {
  expect names(read_one("('a, (b): [c];','it''s','''',O'Brien,a_b,Ærø/1|2);"))
    == ["", "a, (b): [c];", "it's", "'", "O'Brien", "a_b", "Ærø/1|2"]

  expect names(read_one("(,(A,A),'');")) == ["", "", "", "A", "A", ""]
  expect names(read_one("A;")) == ["A"]
}

test "a comment is kept with its tree, node or branch" {
  tree = read_one("[&R] ([a]A[b]:[c]1[d],([don't [nest]]B,C)[e])[f];[after]")
  expect tree.comments == ["&R"]
  expect tree.nodes.map(node => node.comments.join("+")) == ["f", "a+b", "e", "don't [nest]", ""]
  expect tree.edges[0].branch == Branch { length: "1", comments: ["c", "d"] }
  expect read_one("[[é]][]A;").comments == ["[é]", ""]
}

test "blanks, line breaks and a byte-order mark are skipped" {
  expect read_one("\u{feff} ( A : 1 ,\r\n\t( B,C ) D ) ;\n") == read_one("(A:1,(B,C)D);")
}

test "a text has any number of trees" {
  expect newick.read_all(" [nothing]\n", :detect).is_empty()
  expect newick.read_all("(A,B);;\n(C,D);", :detect).map(names) == [["", "A", "B"], ["", "C", "D"]]
}

test "a visitor can stop before the rest is read" {
  var visits = 0
  newick.read_each("(A,B);(C,", :detect, _ => {
    visits += 1
    false
  })

  expect visits == 1
}

test "damaged text is refused where it goes wrong" {
  (text, problem, line, column) = each(
    ("(A,B)", Problem.unfinished_tree, 1, 6),
    ("(A,(B,C);", Problem.expected_separator, 1, 9),
    ("(A,B));", Problem.expected_semicolon, 1, 6),
    ("(A,B)\n(C,D);", Problem.expected_semicolon, 2, 1),
    ("(É,\n Homo sapiens);", Problem.expected_separator, 2, 7),
    ("(A,\rB,\rC D);", Problem.expected_separator, 3, 3),
    ("(É,B]);", Problem.expected_separator, 1, 5),
    ("(A:1:2,B);", Problem.expected_separator, 1, 5),
    ("(A,'B);", Problem.unclosed_quote, 1, 4),
    (`(A[&n="x],B[&n="y"]);`, Problem.unclosed_quote, 1, 7),
    ("(A,B[[x]);", Problem.unclosed_comment, 1, 5),
    ("(A:,B);", Problem.bad_length, 1, 4),
    ("(A:nan,B);", Problem.bad_length, 1, 4),
    ("(A:1e1000,B);", Problem.bad_length, 1, 4),
  )

  expect newick.read_all(text, :detect) fails ReadError(error)
    and error == ReadError { problem, line, column }
}

test "text that isn't UTF-8 is refused" {
  expect newick.read_all(concat(["(A,\nB", [u8(0xe9)], ");"]), :detect) fails ReadError {
    problem: :not_utf8,
    line: 2,
    column: 2,
  }
}

test "an error's message says where and why" {
  expect newick.describe_read_error(ReadError { problem: :expected_semicolon, line: 2, column: 1 })
    == "line 2, column 1: expected ';'"

  expect newick.describe_read_error(ReadError { problem: :ambiguous_species, line: 1, column: 1 })
    .contains("could mean two species")
}
