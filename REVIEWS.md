# Reviews

## 2027-01-08, at 5c3cd96
Two bugs, both in reading. I found none in rerooting, the midpoint, the choices or score once.

### Bugs
**1. A NEXUS species is lost, and another doubled, if a name is also another species' number.** Give this to `reroot` with no options:

    #NEXUS begin taxa; dimensions ntax=4; taxlabels A B C '2'; end;
    begin trees; tree t=((1:1,2:2)90:1,3:3,4:4); end;

- Right: `(2:4,(A:1,B:2)90:1,C:3);`, or a refusal with its line and column. The tree has each of the four species once, by number, and rule 4 says that none is lost or renamed, whatever characters its name has. With `'12'` for `'2'`, it's read that way.
- It printed `(2:4,(2:2,A:1)90:1,C:3);` and ended with status 0. `B` is gone, and `2` is there twice.
- Numbered samples meet it too. With `taxlabels '2' '3' '7' '9'`, the same tree gives `((2:1,2:2)90:1,3:3,9:4);`, and not `((2:1,3:2)90:1,7:3,9:4);`.
- So does a tree that's written by name. `#NEXUS begin trees; translate 1 A, 2 B, 3 C, 4 '2'; tree t=((A:1,B:2)90:1,C:3,'2':4); end;` gives `((A:1,B:2)90:1,B:4,C:3);`, with two of `B` and no `2`.

tests/nexus.tests has a name win over a position on purpose, in a tree where no species is doubled. Neither README.md nor NOTES.md gives that rule.

**2. Minor: a byte that isn't UTF-8 is blamed on tree 1, whichever tree has it.**

    printf '(A,B,C);\n(A,B,D);\n(A,B,Caf\351);\n' | dist/reroot --try A

- Right: the lines of trees 1 and 2, and then an error for tree 3, as with any other damage. `read_each` in newick.stet says "If a tree is damaged, those before it have already been visited". At the least, the error shouldn't name a sound tree.
- It printed no tree, and `reroot: tree 1: line 3, column 9: the text isn't UTF-8`. The line, the column and the status of 1 are right.

### For the owner to decide
Each of these follows README.md or NOTES.md, and gives no warning. Cases with no options shown use `--outgroup A`.

| Gap | Input | Output |
|-|-|-|
| A batch's empty lines vanish if it's read again, so later genes slip a line. A lone `;` where a tree should be does the same. | `(A,B,C); (X,Y,Z); (A,B,D);` through `--try A`, and then `--score-once --try A` | Two lines, and the second run ends with status 0 |
| A label on a root with one child is a species, and can move the midpoint. | `((A:1,B:1,C:1):5)root;` with `--midpoint` | `((A:1,B:1,C:1):2,root:3);` |
| A score with another spelling, such as `'95'` or `*`, leaves its division. | `((A,B)*,C,(D,E)<50);` | `(A,(B,(C,(D,E)<50))*);` |
| So do a small tree's scores, if they happen to count its inner nodes. This isn't among README.md's three limits. | `((A,B)0,C,D)1;` | `(A,(B,(C,D)'1')'0');` |
| A comment's score is dropped if it has another key, or is in single quotes. | `((A,B)[&bs=95],C,D);` or `((A,B)[&posterior='0.9'],C,D);`, from its own root | `((A,B),C,D);` |
| A comment's "quoted value" is only one in double quotes, which NOTES.md doesn't say. | `((A,B)[&note='x,posterior=0.1,y',posterior=0.9],C,D);`, from its own root | `((A,B)0.1,C,D);` |
| A stray comma adds a species with no name. | `((A,B)95,C,D,);` | `(((,C,D)95,B),A);` |
| A misspelled block's trees go missing. | `#NEXUS begin tres; tree a=(A,B,C); end;`, from its own root | Nothing, and status 0 |
| Score once keeps two different scores, though the ticket has the second written without one. This is NOTES.md's open question. | `((A,B)90,(C,D)80);` with `--score-once` | The same text |
| Score once still scores a division twice if the old root has a name, and so stays on a branch farther down. | `((A:1,B:1)90:1,(C:1,D:9)90:1)Root;` with `--score-once --midpoint` | `((((A:1,B:1)90:1)Root[&support=90]:1,C:1):3,D:6);` |

### What I tried
All of it ran on a release build, through the small caller or a C++ caller of my own.
- 30,000 random trees, with ties, odd names, and negative and missing lengths, from their own roots, outgroups and the midpoint. Each was shuffled, read back, and compared with score once on and off. Half had repeated names. The other half were also checked against a model of my own for distances, scores, the choice used and the midpoint.
- 1.5 million mutated texts, written from each kind of root wherever they could be read. Nothing panicked, and each standard text read back as itself.
- About 60 cases by hand: several programs' styles of score, NEXUS tables, the gaps that the notes name, a batch piped into itself, and a full disk.
- Eight threads at once, calls from inside `read_each`, bad arguments, and small stacks.
- A million species (6 s and under 2 GB, or 17 s after ten choices that don't fit), 500,000 levels, 500,000 trees, large tables, subtrees that all tie, and lengths of a million digits. None took longer than those.

## 2027-01-08, a second review, at 3e29217
Three more bugs. Two are in reading NEXUS, and give a wrong answer with no warning. The code hasn't changed since the first review, so its two are still open.

### Bugs
**1. If a NEXUS file is cut short and another follows it, the second file's tree gets the first file's species.** Give this to `reroot` with no options. It's what `cat` makes of two files, the first of which stops in its matrix.

    #NEXUS
    begin taxa; dimensions ntax=3; taxlabels A B C; end;
    begin characters; dimensions nchar=4; matrix A 0110 B 01
    #NEXUS
    begin taxa; dimensions ntax=3; taxlabels X Y Z; end;
    begin trees; tree t=(1:1,2:2,3:3); end;

- Right: a refusal with its line and column (rule 6), as the first file gets alone. Failing that, `(X:1,Y:2,Z:3);`, as the second gives alone. Rule 4 says that no species is renamed, and tests/nexus.tests has it that files can be joined.
- It printed `(A:1,B:2,C:3);` and ended with status 0. If two genes list the same species in different orders, nothing in the output would look wrong.
- If the second file is `#NEXUS`, `begin trees;`, `tree t=(X,Y,Z);` and `end;`, on four lines, its tree is lost. Nothing is printed, and the status is 0. With `--try`, later trees then slip a line (rule 9).
- It isn't a rare cut. I cut a file with TAXA, CHARACTERS, TREES and FIGTREE blocks at each of its 446 bytes, and put a sound file after it. For 197 of those cuts, the sound file's tree had the other's species, with status 0.

**2. A valid NEXUS file loses its trees, or is refused, over a quoted word in a block that's skipped.** Give this to `reroot` with no options:

    #NEXUS
    begin data; dimensions ntax=3 nchar=1;
    charstatelabels 1 tail/'long (5 cm)' short;
    matrix A 0 B 1 C 1; end;
    begin trees; tree 'best tree' = (A,B,C); end;

- Right: `(A,B,C);`. In NEXUS a slash is punctuation, and needs no blank after it. README.md says that a DATA block is skipped, and NOTES.md that single quotes enclose a word in a command that's skipped. With a blank after the slash, the tree is read.
- It printed nothing, and ended with status 0. A SETS block with `taxset x = A-'C (wild)';` can do the same.
- With `best` for `'best tree'`, the file is refused, though each quote is closed: `line 3, column 36: this name or value has no closing quote`.
- A quote that really is missing can lose the trees too, where rule 6 asks for a refusal. `#NEXUS begin data; matrix A 0 B 1 'C c 1; end; begin trees; tree t=(A,B,'C c'); end;` printed nothing, and ended with status 0.

**3. Minor: running out of memory doesn't always throw `newick::Error`.** Call `read_all` on `(s0:1.5,s1:1.5,…,s999999:1.5,A:1);` under `ulimit -v 450000`, and catch `newick::Error`, as README.md's example does.

- Right: README.md says "If a call runs out of memory or meets a bug, it throws `newick::Error`". It does so with limits of 200,000 to 350,000 KB, and from 550,000 KB the tree is read.
- With limits of 400,000 to 500,000 KB it threw `std::bad_alloc`, so the caller aborted, with status 134. `reroot` catches both.

### For the owner to decide
None of these is in the first review's list, and an owner could have wanted each. Cases with no options shown are from the tree's own root. `…` stands for `#NEXUS begin trees;`.

| Gap | Input | Output |
|-|-|-|
| A table's species on an inner node, such as a fossil that's an ancestor, loses its name. Its number becomes a score. | `… translate 1 A,2 Fossil,3 C,4 D; tree t=((1:1)2:1,3:2,4:2);` with `--outgroup A` | `(A:1,(C:2,D:2)2:1);` |
| Node ids are scores if the root has none, and then replace a real score in a comment. | `((A,B)7[&posterior=0.9],C,(D,E)8[&posterior=0.8]);` | `((A,B)7,C,(D,E)8);` |
| `--scores`, which README.md advises for odd spellings, loses a score that the library itself wrote beside a name. | `((A,B)Apes[&support=95],C,D);` with `--scores` | `((A,B)[&support="Apes"],C,D);` |
| Edge numbers in brackets become scores. | `((A:1[0],B:1[1]):1[2],C:1[3],D:1[4]);` | `((A:1,B:1)2:1,C:1,D:1);` |
| An empty `support` hides the comment's other score. | `((A,B)[&support=,posterior=0.9],C,D);` | `((A,B),C,D);` |
| Just one numbered leaf makes a species of the score on a root with one child. README.md and NOTES.md read as if all the leaves had to be numbered. | `(((A,B)95,C,7))100;` with `--outgroup A` | `(((100,7,C)95,B),A);` |
| A table's key in other capitals isn't translated, though NEXUS ignores case. | `… translate hs Human, pt Chimp, gg Gorilla; tree t=(HS,pt,gg);` | `(Chimp,Gorilla,HS);` |
| A quoted underscore loses its quotes. A program that reads a bare one as a blank, as standard Newick does, then sees one name twice. | `('a_b','a b',C);` | `(C,'a b',a_b);` |
| Plain trees are skipped if they follow a NEXUS file whose last block is a skipped one, and isn't closed. | `… tree t=(A,B,C); end; begin figtree; set x=1; (X,Y,Z);` | `(A,B,C);` |
| A stray word with a semicolon counts as a tree, so later genes slip a line. | `(A,B,C); End; (A,B,D);` with `--try A` | Three lines, the second empty, and status 1 |
| One sound tree whose labels could be ids or scores stops a batch, as damage does. | `(A,B,C); ((A,B)950,C,D)1000; (A,B,D);` with `--try A` | One line, an error for tree 2, and status 1 |
| `--edges` prints a name's tabs and line breaks as they are. | A name with a tab, with `--edges` | That row's length is in the column for scores |

### What I tried
All of it ran on a release build, through the small caller or a C++ caller of my own. Only the first two found wrong answers.
- About 70 cases by hand, mostly in the NEXUS blocks that are skipped, joined files, and labels where two rules meet.
- A NEXUS file of four blocks, and a plain batch, with each character dropped in turn. The NEXUS file was also cut at every byte, and joined to each of two others.
- 40,000 trees built in C++, with shuffled numbering, nodes with one child, and names and scores made of quotes, brackets, NULs and the like. Each was written from its own root, the midpoint, and every node and edge that it accepts, with score once on and off. All 669,888 texts read back with the same species, distances and scored divisions, by a model of my own.
- Memory over 300,000 rounds of good and failing calls, 45,000 short threads, and `read_each` on 2,000 large trees. It didn't grow. Calls also work after memory has run out, after `fork`, and from a shared object.
- A text of 4.4 GB, whose error had the right column, standard input that can't be read, and README.md's example as C++17, 20 and 23.
- Fourteen shapes that might take quadratic time, such as nested comments, many fields, stray quotes and a long matrix, with 100,000 and 400,000 parts. None did, and the slowest took 3 s.
