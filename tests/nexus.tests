import ../newick
import ../src/errors { Problem, ReadError }
import ./helpers { expect_refusal, read_one, standard_texts }

test "a consensus tree in the style of MrBayes" {
  text = """
    #NEXUS
    [ID: 0852508174]
    begin taxa;
      dimensions ntax=3;
      taxlabels Lemur_catta Pan 'Homo sapiens';
    end;
    begin trees;
      translate
        1 Lemur_catta,
        2 Pan,
        3 'Homo sapiens'
        ;
      tree con_50_majrule = [&U] (1[&prob=1.0e+00]:3.5e-01[&length_mean=3.6e-01],
        (2[&prob=1.0e+00]:6.0e-02,3:5.0e-02)[&prob=9.9e-01,prob+-sd="99+-1"]:1.2e-01);
    end;
    """

  expect standard_texts(text) == ["(('Homo sapiens':0.05,Pan:0.06)9.9e-01:0.12,Lemur_catta:0.35);"]
}

test "samples in the style of BEAST, from a run that hasn't ended" {
  text = """
    #NEXUS
    Begin trees;
      Translate 1 C, 2 B, 3 A,;
    tree STATE_0 [&lnP=-12.5] = [&R] ((1:[&rate=0.5]1,2:1):1,3:2);
    TREE * 'state 1'=((1,3)1,B)3;
    """

  trees = newick.read_all(text, :scores)
  expect trees.map(tree => tree.name) == ["STATE_0", "state 1"]
  expect trees[0].comments == ["&lnP=-12.5", "&R"]
  expect standard_texts(text) == ["(A:2,(B:1,C:1):1);", "((A,C)1,B)[&support=3];"]
}

test "other blocks and commands are skipped" {
  text = """
    #nexus
    begin data; format gap=- note='; tree x = (X);'; matrix 5'end AC(GT)[;]; endblock;
    begin paup; tree y = (Y); end;
    begin paup; log
      tree;
    begin trees; title my tree
      'tree'; end;
    begin trees; title 'mine, all'[a,b]; title mine; ; utree z = (A,B); end;
    """

  expect standard_texts(text) == ["(A,B);"]
}

test "a quote opens a word after punctuation in a command that's skipped" {
  text = """
    #NEXUS
    begin data; dimensions ntax=3 nchar=1;
    charstatelabels 1 tail/'long (5 cm)' short;
    matrix A 0 B 1 C 1; end;
    begin trees; tree {each("'best tree'", "best")} = (A,B,C); end;
    """

  expect standard_texts(text) == ["(A,B,C);"]

  sets = "begin sets; taxset x = A-'C (wild)'; end;"
  expect standard_texts("#NEXUS {sets} begin trees; tree t=(A,B,'C (wild)'); end;")
    == ["(A,B,'C (wild)');"]
}

test "a lost quote in a command that's skipped doesn't hide the trees" {
  (start, rest) =
    ("#NEXUS begin data; matrix A 0 B 1", "end; begin trees; tree t=(A,B,'C c'); end;")
  expect_refusal("{start} ", "'C c 1; {rest}", :unclosed_quote)
  expect standard_texts("{start} 'C c'1; {rest}") == ["(A,B,'C c');"]
}

test "a number is a position in the list of taxa, unless it's a name there" {
  expect standard_texts("#NEXUS begin taxa; taxlabels C 1 A; end; begin trees; tree t = (3,(1,C));")
    == ["((1,C),A);"]
}

test "a species isn't lost to one that's named by its position" {
  start = "#NEXUS begin taxa; taxlabels A B C '2'; end; begin trees; tree t="
  expect_refusal("{start}((1:1,", "2:2)90:1,3:3,4:4);", :ambiguous_species)
  expect standard_texts("{start}((A:1,B:2)90:1,C:3,2:4);") == ["(2:4,(A:1,B:2)90:1,C:3);"]
}

test "a species isn't lost to one whose key is its name" {
  start = "#NEXUS begin trees; translate 1 A, 2 B, 3 C, 4 '2'; tree t="
  expect_refusal("{start}((A:1,B:2)90:1,C:3,", "'2':4);", :ambiguous_species)
  expect standard_texts("{start}((1:1,2:2)90:1,3:3,4:4);") == ["(2:4,(A:1,B:2)90:1,C:3);"]
  expect standard_texts("{start}(1,1,3);") == ["(A,A,C);"]
}

test "a key may be the name of a species that only the list of taxa has" {
  start = "#NEXUS begin taxa; taxlabels A b; begin trees; translate b A; tree t=\n"
  expect_refusal("{start}(A,", "b);", :ambiguous_species)
}

test "two entries with one name are still two species" {
  start = "#NEXUS begin trees; translate 1 A, 2 A, 3 '2'; tree t=\n"
  expect standard_texts("{start}(1,2,3);") == ["(2,A,A);"]
  expect_refusal("{start}(A,", "2);", :ambiguous_species)
}

test "a score doubles no species" {
  start = "#NEXUS begin trees; translate 1 '2', 2 '1', 3 C; tree t="
  expect standard_texts("{start}(((1,2)1,3))2;") == ["(((1,2)1,C))[&support=2];"]
}

test "a root's score isn't refused for fitting two entries" {
  expect standard_texts(
    "#NEXUS begin taxa; taxlabels A B C '2'; end; begin trees; tree t=((1,3,4))2;"
  ) == ["((2,A,C))[&support=2];"]
}

test "a key only matches in the same capitals" {
  entries = "translate hs Human, pt Chimp, gg Gorilla;"
  expect standard_texts("#NEXUS begin trees; {entries} tree t=(HS,pt,gg);")
    == ["(Chimp,Gorilla,HS);"]
}

test "a key on an inner node is read as any inner label is" {
  entries = "translate 1 A, 2 Fossil, 3 C, 4 D;"
  tree = read_one("#NEXUS begin trees; {entries} tree t=((1:1)2:1,3:2,4:2);")
  expect newick.write(tree, :outgroup(["A"])) == "(A:1,(C:2,D:2)2:1);"
}

test "a taxon that lacks its quotes doesn't shift the others" {
  taxa = "begin taxa; dimensions ntax=3; taxlabels Homo sapiens Pan Gorilla; end;"
  expect standard_texts("#NEXUS {taxa} begin trees; tree t = ((1,2),3);") fails ReadError { .. }
}

test "a lost semicolon doesn't hide the table on the next line" {
  expect_refusal("#NEXUS begin trees\n  ", "translate 1 A; tree t = (1);", :expected_semicolon)
}

test "a table or a tree isn't skipped as part of an unknown command" {
  text = each(
    "begin taxa; taxlabels A B C; end; begin trees translate 1 C, 2 B, 3 A; tree t = ((1,2),3);",
    "begin taxa; taxlabel A B; end; begin trees; tree t = (1,2);",
    "begin trees; translat 1 A, 2 B; tree t = (1,2);",
    "begin trees; tre t = (A,B);",
    "begin trees; tree t = (A,B)\n[last] end;",
  )

  expect newick.read_all("#NEXUS {text}", :detect) fails ReadError { .. }
}

test "a root can be named END, unless that looks like a lost semicolon" {
  start = "#NEXUS begin trees; tree t = (A,B)"
  expect standard_texts("{start}{each("End", "\n'End'")};") == ["(A,B)End;"]
  expect_refusal("{start} ", "End;", :expected_semicolon)
  expect_refusal("{start}\r\n\t", "{each("End", "endblock")};", :expected_semicolon)
}

test "a tree command with no tree doesn't make up a species" {
  expect_refusal("#NEXUS\nbegin trees;\ntree t = [&U]", ";\nend;", :missing_tree)
  expect_refusal("#NEXUS begin trees; tree t = ", ";", :missing_tree)
  expect standard_texts("#NEXUS begin trees; tree t = '';") == ["'';"]
}

test "a damaged file is refused where it goes wrong" {
  (before, after, problem) = each(
    ("begin trees; translate 1 A; tree t = (1,", "2);", Problem.unknown_number),
    ("begin taxa; taxlabels A; end; begin trees; tree t = (1,", "0);", Problem.unknown_number),
    (
      "begin taxa; taxlabels A; taxlabels B; begin trees; tree t = (",
      "1);",
      Problem.unknown_number,
    ),
    ("begin trees; translate 1 A, ", "1 B;", Problem.repeated_key),
    ("begin trees; translate 1 Homo ", "sapiens;", Problem.bad_table),
    ("begin trees; translate 1", "", Problem.bad_table),
    ("begin trees; tree t ", "(A,B);", Problem.expected_equals),
    ("begin trees; tree t = (A,", "", Problem.unfinished_tree),
    ("begin trees; ", "(A,B);", Problem.expected_command),
    ("begin trees; tre t = (A", ",B);", Problem.stray_comma),
    ("begin trees; end; ", "(A,B);", Problem.expected_block),
    ("begin data; matrix A", "", Problem.expected_semicolon),
  )

  expect_refusal("#NEXUS\n{before}", after, problem)
}
