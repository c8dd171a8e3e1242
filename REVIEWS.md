# Reviews

## 2027-01-08, at 5c3cd96
Two bugs, both in reading. I found none in rerooting, the midpoint, the choices or score once.

### Bugs
**1. A NEXUS species is lost, and another doubled, if a name is also another species' number.** Give this to `reroot` with no options:

    #NEXUS begin taxa; dimensions ntax=4; taxlabels A B C '2'; end;
    begin trees; tree t=((1:1,2:2)90:1,3:3,4:4); end;

- Right: `(2:4,(A:1,B:2)90:1,C:3);`, or a refusal with its line and column. The tree has each of the four species once, by number, and rule 4 says that none is lost or renamed, whatever characters its name has. With `'12'` for `'2'`, it's read that way.
- It printed `(2:4,(2:2,A:1)90:1,C:3);` and ended with status 0. `B` is gone, and `2` is there twice.
- Numbered samples meet it too. With `taxlabels '2' '3' '7' '9'`, the same tree gives `((2:1,2:2)90:1,3:3,9:4);`, and not `((2:1,3:2)90:1,7:3,9:4);`.
- So does a tree that's written by name. `#NEXUS begin trees; translate 1 A, 2 B, 3 C, 4 '2'; tree t=((A:1,B:2)90:1,C:3,'2':4); end;` gives `((A:1,B:2)90:1,B:4,C:3);`, with two of `B` and no `2`.

tests/nexus.tests has a name win over a position on purpose, in a tree where no species is doubled. Neither README.md nor NOTES.md gives that rule.

**2. Minor: a byte that isn't UTF-8 is blamed on tree 1, whichever tree has it.**

    printf '(A,B,C);\n(A,B,D);\n(A,B,Caf\351);\n' | dist/reroot --try A

- Right: the lines of trees 1 and 2, and then an error for tree 3, as with any other damage. `read_each` in newick.stet says "If a tree is damaged, those before it have already been visited". At the least, the error shouldn't name a sound tree.
- It printed no tree, and `reroot: tree 1: line 3, column 9: the text isn't UTF-8`. The line, the column and the status of 1 are right.

### For the owner to decide
Each of these follows README.md or NOTES.md, and gives no warning. Cases with no options shown use `--outgroup A`.

| Gap | Input | Output |
|-|-|-|
| A batch's empty lines vanish if it's read again, so later genes slip a line. A lone `;` where a tree should be does the same. | `(A,B,C); (X,Y,Z); (A,B,D);` through `--try A`, and then `--score-once --try A` | Two lines, and the second run ends with status 0 |
| A label on a root with one child is a species, and can move the midpoint. | `((A:1,B:1,C:1):5)root;` with `--midpoint` | `((A:1,B:1,C:1):2,root:3);` |
| A score with another spelling, such as `'95'` or `*`, leaves its division. | `((A,B)*,C,(D,E)<50);` | `(A,(B,(C,(D,E)<50))*);` |
| So do a small tree's scores, if they happen to count its inner nodes. This isn't among README.md's three limits. | `((A,B)0,C,D)1;` | `(A,(B,(C,D)'1')'0');` |
| A comment's score is dropped if it has another key, or is in single quotes. | `((A,B)[&bs=95],C,D);` or `((A,B)[&posterior='0.9'],C,D);`, from its own root | `((A,B),C,D);` |
| A comment's "quoted value" is only one in double quotes, which NOTES.md doesn't say. | `((A,B)[&note='x,posterior=0.1,y',posterior=0.9],C,D);`, from its own root | `((A,B)0.1,C,D);` |
| A stray comma adds a species with no name. | `((A,B)95,C,D,);` | `(((,C,D)95,B),A);` |
| A misspelled block's trees go missing. | `#NEXUS begin tres; tree a=(A,B,C); end;`, from its own root | Nothing, and status 0 |
| Score once keeps two different scores, though the ticket has the second written without one. This is NOTES.md's open question. | `((A,B)90,(C,D)80);` with `--score-once` | The same text |
| Score once still scores a division twice if the old root has a name, and so stays on a branch farther down. | `((A:1,B:1)90:1,(C:1,D:9)90:1)Root;` with `--score-once --midpoint` | `((((A:1,B:1)90:1)Root[&support=90]:1,C:1):3,D:6);` |

### What I tried
All of it ran on a release build, through the small caller or a C++ caller of my own.
- 30,000 random trees, with ties, odd names, and negative and missing lengths, from their own roots, outgroups and the midpoint. Each was shuffled, read back, and compared with score once on and off. Half had repeated names. The other half were also checked against a model of my own for distances, scores, the choice used and the midpoint.
- 1.5 million mutated texts, written from each kind of root wherever they could be read. Nothing panicked, and each standard text read back as itself.
- About 60 cases by hand: several programs' styles of score, NEXUS tables, the gaps that the notes name, a batch piped into itself, and a full disk.
- Eight threads at once, calls from inside `read_each`, bad arguments, and small stacks.
- A million species (6 s and under 2 GB, or 17 s after ten choices that don't fit), 500,000 levels, 500,000 trees, large tables, subtrees that all tie, and lengths of a million digits. None took longer than those.
