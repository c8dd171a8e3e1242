// Files that are joined end to end, of which the first may have been cut short.

import ../newick
import ../src/errors { ReadError }
import ./helpers { expect_refusal, read_one, standard_texts }
import ./texts { nexus_lines }

test "a table only covers its own block, and files can be joined" {
  first = "#NEXUS\nbegin trees; translate 1 A, 2 B; tree t = (1,2); end;\n"
  expect standard_texts("{first}{each("", "#NEXUS\n")}begin trees; tree t = (1,2); end;")
    == ["(A,B);", "(1,2);"]

  expect standard_texts("(C,D);\n{first}") == ["(C,D);", "(A,B);"]
}

test "a byte-order mark doesn't hide the start of a joined file" {
  unfinished = "#NEXUS\nbegin trees; translate 1 A, 2 B; tree t = (1,2);\n"
  expect standard_texts("{unfinished}\u{feff}#NEXUS\nbegin trees; tree t = (1,2);")
    == ["(A,B);", "(1,2);"]
  expect standard_texts("(A,B);\n\u{feff}(C,D);") == ["(A,B);", "(C,D);"]
}

test "a file that's cut short doesn't give its species to the next" {
  first = """
    #NEXUS
    begin taxa; dimensions ntax=3; taxlabels A B C; end;
    begin characters; dimensions nchar=4; matrix A 0110 B 01
    """

  second = """
    #NEXUS
    begin taxa; dimensions ntax=3; taxlabels X Y Z; end;
    begin trees; tree t=(1:1,2:2,3:3); end;
    """

  expect_refusal("{first}\n", second, :expected_semicolon)
  expect_refusal(first, second, :expected_semicolon)
  expect standard_texts("{first};\n{second}") == ["(X:1,Y:2,Z:3);"]
}

test "#NEXUS only means itself in quotes, in a comment or in a plain tree" {
  expect standard_texts(
    "#NEXUS begin paup; log file='#NEXUS' [#NEXUS]; end; begin trees; tree t=(B,A);"
  ) == ["(A,B);"]

  expect standard_texts(`#NEXUS begin trees; tree t=(B#1,"A#NEXUS",#NEXU);`)
    == ["(#NEXU,A#NEXUS,B#1);"]
  expect standard_texts("(B,A#NEXUS);") == ["(A#NEXUS,B);"]

  taxa = "#NEXUS begin taxa; taxlabels A B; end;"
  expect standard_texts("{taxa} begin notes; '#NEXUS'; end; begin trees; tree t=(2,1);")
    == ["(A,B);"]
}

test "#NEXUS is refused at its #, unless what's before that is at fault by itself" {
  expect_refusal("#NEXUS begin trees; tree t=(A:0.5", "#NEXUS", :expected_separator)
  expect_refusal("#NEXUS begin trees; tree t=(A:", "1e#NEXUS", :bad_length)
  expect_refusal(`#NEXUS begin paup; log file="`, `#NEXUS"; end;`, :expected_semicolon)
}

const skipped_lines: List<Text> = [
  "begin characters;",
  `format gap=- symbols="01";`,
  "charstatelabels 1 tail/'long; thin' short;",
  "matrix A#1 0110 [one;] B 01(01)-;",
  "endblock;",
]

fn ends_in_quotes_or_comment(text: Str) -> Bool {
  text.count("'") % 2 == 1 or text.count("[") > text.count("]")
}

test "a NEXUS file that's cut anywhere is refused, or leaves the next file's trees alone" {
  header = each("#NEXUS", "#nexus", "#NeXuS")
  gap = each("\n", "", " ", "[note]", "\u{feff}")
  second = header + each(
    " begin taxa; taxlabels X Y Z; end; begin trees; tree t = (1,2,3); end;",
    "\nbegin trees;\ntree t = (1,2,3);\nend;",
    "; begin trees; tree t = (X,Y);",
  )

  whole = (nexus_lines[..4] + skipped_lines + nexus_lines[4..]).join("\n")
  for cut in "#NEXUS ".size..=whole.size {
    if ends_in_quotes_or_comment(whole[..cut]) { continue }

    first = whole[..cut] + gap
    if first.trim_suffix("\u{feff}").strip_suffix("'long; thin'") is some(before) {
      expect_refusal(before, first[before.size..] + second, :unclosed_quote)
      continue
    }

    // Alone, an unfinished command is refused at its end, where the header goes, or sooner.
    own_trees = newick.read_all(first, :detect) catch alone {
      expect newick.read_all(first + second, :detect) fails ReadError(error)
        and (first, error.line, error.column) == (first, alone.line, alone.column)

      continue
    }

    expect newick.read_all(first + second, :detect) == own_trees + [read_one(second)]
  }
}
