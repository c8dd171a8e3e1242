# newick

This is a library for C++ programs that read and reroot evolutionary trees. It reads trees in Newick notation, plain or in a NEXUS file, and gives you their nodes and edges. It then writes each one in a standard order, from a root of your choice.

Moving a root can easily round a length, or leave a confidence score on the wrong branch. Here lengths are exact decimals, and each score stays with its division of the species into two groups. The library is written in Stet, a language whose compiler can prove such rules. The last section says what's proved.

## Build it, and reroot a tree
You need Stet, make and a C++17 compiler (gcc or clang). Run these from the project's top:

    stet release newick.stet --lib c -o dist/c
    make -f hosts/cpp/Makefile

That also builds a small caller, hosts/cpp/reroot.cpp, which reads trees from standard input. This puts the root on the branch that leads to `A`:

    $ echo '((B:0.2,A:0.1)95:0.3,C:0.4,D:0.5);' | dist/reroot --outgroup A
    (A:0.05,(B:0.2,(C:0.4,D:0.5)95:0.3):0.05);

The score `95` still divides `A` and `B` from `C` and `D`. With no options, a tree keeps its own root. You can also choose `--midpoint`, `--node N` or `--edge N`, and `--edges` lists those numbers. To say what the inner labels are, put `--names` or `--scores` first.

## Root a batch
Gene trees often lack an outgroup species, or have one out of place. Give each group to try in turn, and if you like the midpoint last. Each tree is written from the first choice that fits it, and a group ignores names that aren't species of that tree.

    $ cat > genes.nwk << END
    ((A:1,O1:1)60:1,P:2,O2:4);
    (O1,O2);
    (A:1,B:2,C:5);
    ((A:1,B:1)90:1,P:2,O2:4);
    END
    $ dist/reroot --try O1 O2 --try P --midpoint < genes.nwk 2> choices.log
    (((A:1,O1:1)60:1,O2:4):1,P:1);

    ((A:1,B:2):1.5,C:3.5);
    (((A:1,B:1)90:1,P:2):2,O2:2);
    $ cat choices.log
    reroot: tree 1: used choice 2
    reroot: tree 2: nothing fits: choice 1: the group is all of the species; choice 2: the tree has none of the group; choice 3: a length is missing, so the tree has no midpoint
    reroot: tree 3: used choice 3
    reroot: tree 4: used choice 1, and ignored 'O1'

A tree gets an empty line if nothing fits it, or if its text would have a line break in a name or a score. So line N is always tree N. The run goes on, and ends with status 1. Damaged text stops it at once.

## Write the score beside the root once
A root in the middle of a branch puts that branch's score on both halves. With `--score-once`, a root that has exactly two children has the score on the first alone.

    $ echo '((B:0.2,A:0.1)95:0.3,C:0.4,D:0.5);' | dist/reroot --outgroup C D
    ((A:0.1,B:0.2)95:0.15,(C:0.4,D:0.5)95:0.15);
    $ echo '((B:0.2,A:0.1)95:0.3,C:0.4,D:0.5);' | dist/reroot --score-once --outgroup C D
    ((A:0.1,B:0.2)95:0.15,(C:0.4,D:0.5):0.15);

It goes after any `--names` or `--scores`, and before the root's options. It works with every kind of root, including the tree's own and `--try`, but not with `--edges`. A score that only the second child had goes on the first too. **If the two children have different scores, both stay,** so that neither is lost.

## Call it from C++
Save this as example.cpp:

```cpp
#include <iostream>
#include "newick.hpp"

int main() {
  try {
    for (const newick::Tree &tree : newick::read_all("((B:0.2,A:0.1)95:0.3,C:0.4,D:0.5);")) {
      for (const newick::Edge &edge : tree.edges) {
        if (!edge.branch.support.empty()) std::cout << edge.branch.support << "\n";
      }
      std::cout << newick::write(tree, newick::Root::outgroup({"C", "D"})) << "\n";
    }
  } catch (const newick::Error &error) {
    std::cerr << error.what() << "\n";
    return 1;
  }
}
```

Then build and run it:

    $ c++ -std=c++17 -Ihosts/cpp -Idist/c example.cpp dist/newick_rt.o dist/newick_try.o dist/c/libnewick.a -pthread -o dist/example
    $ dist/example
    95
    ((A:0.1,B:0.2)95:0.15,(C:0.4,D:0.5)95:0.15);

| Call | What it does |
|-|-|
| `read_all(text, inner_labels)` | Returns each tree's nodes and edges. Lengths and scores are strings, exactly as they were written. |
| `read_each(text, visit, inner_labels)` | The same, one tree at a time, for a long file of samples. The trees before any damage, or before a byte that isn't UTF-8, are visited before it throws. |
| `write(tree, root, root_score)` | Returns the standard text of a tree that you read, changed or built. The root is its own, `Root::node(n)`, the middle of `Root::edge(n)`, `Root::outgroup(names)`, or `Root::midpoint()`, which is halfway along the longest path between two species. |
| `write_first_fit(tree, choices, root_score)` | Tries each `Choice::group(names)` or `Choice::midpoint()` in turn. Returns the `text`, the `choice` that was used, counting from 0, and that choice's `ignored` names. |

For score once, pass `RootScore::once` as `root_score`. It's off if you leave that out.

A `ReadError` has a line and a column. A `WriteError` says what's wrong with the tree or the root. A `ChoiceError` means that no choice fits, and its `reasons` have a `WriteError` for each. If a call runs out of memory or meets a bug, it throws `newick::Error`, or `std::bad_alloc` if it's the C++ code that runs out.

## What it reads
- It reads plain Newick with any number of trees, or NEXUS with its TRANSLATE and TAXLABELS tables. Names can be in single or double quotes, and comments can be nested. NEXUS files can be joined between commands, and a `#NEXUS` inside an unfinished one is refused.
- A score can be an inner label, such as `95`, `0.98`, `95%`, `95.2/100`, `95/nan`, `Node2/95`, `'95.0:g__Bacillus'` or ASTRAL's `'[q1=0.8;pp1=0.9]'`. Other labels are names, and so are numbers that count the inner nodes. To decide for yourself, pass `InnerLabels::names` or `InnerLabels::scores`.
- A score can also be in a comment, such as `[&posterior=0.98]`, `[&prob=0.98]`, `[&&NHX:B=95]` or `[95]`. A field's value can be in single or double quotes.

## What it writes
It writes plain Newick. Children are ordered by the first name among their species, and lengths have no exponent or needless zeros. A score that can't be a label is written as `[&support=95]`. **Other comments are returned to you but not written,** since heights and rates stop being true under another root.

NOTES.md has the finer rules. A tree of a million species takes about 4 seconds and 1.7 GB to read, reroot and write. From the midpoint it takes up to about half as long again, and 2 GB.

## Limits that can change an answer with no error
Newick doesn't say what a label means, and some damage leaves valid text. So look through these for any that your files could meet.

### Names and scores
- **A name on a root with one child is a species,** since that's how Newick writes a tree that's rooted on a leaf. So the `Apes` of `((A,B,C))Apes;` becomes a leaf under another root. If it isn't a species, call `tree.nodes[tree.root].name.clear()` before you write.
- **A score on such a root can become a species too, and one numbered leaf is enough.** In `(((A,B)95,C,7))100;`, the leaf `7` makes a species of `100`. Pass `InnerLabels::scores` to keep an unquoted score there as a score. It's then only a species if a NEXUS table explains it and no leaf has it.
- **Scores with other spellings are names,** such as `'95'` or `"95"` in quotes, `Apes/95`, `95|100`, `95/*` and a bare `nan`. A name stays with its node, so under a new root it can label another division of the species. Pass `InnerLabels::scores`, which reads inner labels as scores however they're spelled, except on a root with one child. If the tree has real names too, move each score from its node's `name` to the `support` of the edge above it, before you write.
- **Scores that happen to count the inner nodes are names,** as the `0` and `1` of `((A,B)0,C,D)1;` are. Pass `InnerLabels::scores` if they're scores.
- **Node ids are scores if the root has none,** and they then win over a score in a comment. So `((A,B)7[&posterior=0.9],C,(D,E)8[&posterior=0.8]);` has the scores `7` and `8`. Pass `InnerLabels::names` to get the scores in the comments.
- **Under `InnerLabels::scores`, a label wins even over `[&support=95]`.** So `((A,B)Apes[&support=95],C,D);` has the score `Apes`, and loses its `95`. Read the library's own output without that option.
- **In a comment, single quotes only enclose a field's whole value.** A note that has lost a quote, or has one inside that isn't doubled, is read as fields, so `[&note='it's,B=1,y']` scores `1`. Two stray quotes can hide a score, as in `[&a='tis,B=95,b=3']`. They never hide a bracket. Double any quote inside a value, and put a value that has a bracket in double quotes.

### NEXUS files
- **Blocks other than TAXA and TREES are skipped,** even misspelled ones, so the trees after `begin tres;` go missing. Species that only a DATA block or a misspelled TAXA block lists keep their numbers as names. Check that you got as many trees as you expected, with the species that you expected. If not, correct the block's name, or add a TAXA block or a TRANSLATE table.
- **A lost quote in a command that's skipped can hide all up to the next quote,** including tables and trees. It goes unnoticed if white space or punctuation follows that next quote, as in `3' end` or `'(wild) C'`. The same check will show it.
- **A file that's cut inside quotes or a comment can hide the start of the file after it,** if a quote or a bracket there closes it. That file's trees may then go missing, or get the first file's species. A cut between commands looks like a run that hasn't ended. Read each file by itself if one may be cut short.
- **A label may be one species' name, and another's number or key.** It gets the entry that has it as a TRANSLATE key, or else as a name, or else as a position in TAXLABELS. The tree is only refused if another of its species has that entry too. So with `taxlabels A B C '2'`, the tree `(1,2,3)` has `2` and not `B`, and with `taxlabels '2' '1'`, the species of `(1,2)` change places. If species are named by numbers, give every one a TRANSLATE key, and use only the keys in trees.
- **A table's keys match only in the same capitals.** After `translate hs Human`, the label `HS` is a species named `HS`. Spell each key in the trees as the table does.
- **A key on an inner node is read as any inner label is,** and isn't looked up. After `translate 2 Fossil`, the `2` of `((1:1)2:1,3:2,4:2);` is a score. Write such an ancestor's name in the tree itself.

### Batches
- **A batch's empty lines aren't trees if it's read again.** A second run skips them, so the trees after one move up a line. Run each batch from the original trees.

## What's proved, and what's tested
A proof covers every input, where a test covers only those that it tries.

### What's proved
Whenever `write` returns a text, from any root, you can rely on these things about the tree that it prints:
- **Distances stay exact.** Every two species are exactly as far apart as in your tree. Their path lacks a length if it did before, and only then.
- **Scores stay with their divisions.** The branches divide the species in the same ways, and each division has just the scores that it had.
- **The species are the same.** They keep their names, and are all in one piece. Edges that don't make a tree are never written, which is checked on every call.
- **The order is standard.** The text nests the nodes as the tree does, with their children in the standard order. Two trees that differ only in the order of their children, or in their numbering, give the same text from their own roots, without score once.
- **Score once loses no score.** If the root has two children, the first gets the score that either had, and the second gets none. Two different scores both stay. The rest is the standard text from that root.

Those proofs are about the tree between reading and spelling. Turning a length's digits into a number is only tested, and so is spelling each name, score and length in the text.

`write_first_fit` uses the first choice that fits, which means that `write` accepts its root without score once. It returns just what `write` gives from that root, so all of the above holds for its text too. A group's outgroup is just those of its names that are species of the tree, and the others come back as ignored, in order. It throws `ChoiceError` only if no choice fits, and then has a reason for each. It throws `WriteError` just when the check of the edges and lengths fails. All this holds unless it runs out of memory or panics, which is how Stet stops on a bug.

Whatever the text, reading comes to an end with trees or a `ReadError`. It can't panic and doesn't recurse, though it could run out of memory. That's proved of `read_all` in newick.stet. The C++ calls run the same reader, but their own code for taking each tree is only tested.

The claims are in newick.stet, proved.stet and src/choices.stet. Their terms are defined in src/divisions.stet, src/drawings.stet and src/shapes.stet.

### What's only tested
- **That the root is where you asked.** That goes for the midpoint too, and for score once, which never moves a new root.
- **That `write` refuses just what it should,** and that each reason is the right one.
- **That a written text reads back as the same tree,** with each inner node's name still on its node. For this and the two above, the tests write generated trees from every root, read them back, and compare them with a slow, plain model. The trees have odd names, and lengths of up to 90 digits.
- **That the order of children makes no difference from a new root,** or with score once, to the text, the choice used or a refusal. The tests shuffle generated trees.
- **Which texts are accepted, and that the trees which are read are what the text says.** The tests generate tables, skipped blocks, comments and quoted names. Many of the rules for telling names from scores have only hand-picked cases. The samples of other programs' output were written by hand or generated, and none is a real file.
- **That damaged text is refused, with its line and column.** The tests cut generated trees off at every character, damage them at every token, and put in bytes that aren't UTF-8. They also join NEXUS files that were cut short. Damage that leaves valid text can't be noticed.
- **The C++ code, speed, and the stack that writing needs.** A script runs the C++ tests, and checks that line N of a batch is tree N. It also runs trees of a million species on a 256 KB stack, with a limit on CPU time.

Most tests are in tests/, with a file for each topic, and the script is test/hosts.sh. To check everything, run `stet prove --thorough` and then `stet test --thorough --scripts`.
