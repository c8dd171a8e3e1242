// A name means the same in either kind of quotes.

import ../newick
import ../src/tokens { ReadError }
import ./helpers { names, read_one }

test "a comma in double quotes doesn't split a species" {
  expect newick.write(read_one(`("A,b":1,C:2,D:3);`), :outgroup(["C"])) == "(('A,b':1,D:3):1,C:1);"
}

test "a taxon in double quotes doesn't shift the others" {
  taxa = `begin taxa; taxlabels "Homo sapiens" Pan Gorilla; end;`
  tree = read_one("#NEXUS {taxa} begin trees; tree t = (1:1,2:2,3:3);")
  expect newick.write(tree, :as_given) == "(Gorilla:3,'Homo sapiens':1,Pan:2);"
}

test "a table's entries and a tree's name can be in double quotes" {
  text = """
    #NEXUS
    begin taxa; dimensions ntax=3; taxlabels "Homo sapiens" Pan Gorilla; end;
    begin trees;
    translate 1 "Homo sapiens", 2 Pan, 3 Gorilla;
    tree "run 1" = ((1:1,2:1):0.5,3:1.5);
    end;
    """

  tree = read_one(text)
  expect tree.name == "run 1"
  expect newick.write(tree, :as_given) == "(Gorilla:1.5,('Homo sapiens':1,Pan:1):0.5);"
}

test "a name that begins with a double quote is written in single quotes" {
  written = newick.write(read_one(`('"A',B,'C"',"x""y");`), :as_given)
  expect written == `('"A',B,C",x"y);`
  expect names(read_one(written)) == ["", `"A`, "B", `C"`, `x"y`]
}

test "a double quote that's never closed is refused" {
  expect newick.read_all(`(A,"B,C);`, :detect) fails ReadError(error)
    and error == ReadError { problem: :unclosed_quote, line: 1, column: 4 }
}

test "an inner label is judged alike in either kind of quotes" {
  text = `((A:1,B:1)"95/100":1,(C:1,D:1)"95":1,E:1);`.replace(`"`, each(`"`, "'"))
  expect newick.write(read_one(text), :outgroup(["A"]))
    == "(A:0.5,(B:1,((C:1,D:1)'95':1,E:1)95/100:1):0.5);"
}
