# Notes

## Rules that must always hold
1. **Distances.** Whichever root I choose, every two species are exactly as far apart as they were, to the last decimal digit.
2. **Scores.** A score divides the species into the same two groups after I change the root. It's never moved, lost or made up.
3. **Order.** Two trees that differ only in the order of their children give me the same text, by the same choice, or are both refused.
4. **Species.** No species is lost, added or renamed, whatever characters its name has, and whichever quotes it's in.
5. **Reading back.** What the library writes, it reads back as the same tree, with names still names and scores still scores, whatever quotes are in its names.
6. **Bad input.** Damaged text is refused with its line and column, and no tree is too deep or too wide for my program's stack.
7. **Midpoint.** Counting negative lengths as 0, the two species that are farthest apart are each exactly half that distance from a midpoint root, and no species is farther from it.
8. **Score once.** It's off unless I ask for it. It never changes the root, the choice used, the order of the children, a name or a length.
9. **Batches.** With `--try`, line N of the output is always tree N.
10. **Joined files.** A NEXUS file that's cut outside quotes and comments never changes or hides the trees of a sound NEXUS file after it, unless the text is refused.
11. **Skipped blocks.** A valid block that's skipped never changes which trees I get.

## Other rules
Reading:
- Text has to be UTF-8. Every tree whose semicolon comes before the first bad byte is visited, and then that byte is refused. Damage in a tree or a NEXUS command that ends before it is reported instead. A damaged one ends at the next semicolon that's in no closed quote or comment.
- Byte-order marks and stray semicolons between trees or commands are skipped, and a text with no trees isn't an error.
- A tree needs its semicolon, and a name with a blank needs its quotes. Otherwise a cut-off file or a lost comma would go unnoticed.
- A species, an inner label, a tree's name, or an entry in TAXLABELS or TRANSLATE means the same in double quotes as in single ones. A doubled quote inside stands for one, and a word that's never closed is refused at its opening quote. A quote later in a word means itself.
- In the rest of a NEXUS file, such as a block's name, NTAX or a command that's skipped, only single quotes enclose a word.
- In a command that's skipped, a single quote opens a word after a blank or any of `()[]{}/\,;:=*+-<>`, and the one in `5'end` means itself.
- If such a word, or a quoted NTAX or name of a block, holds a semicolon, and its closing quote is followed by anything but white space or that punctuation, it's refused at its opening quote, as never closed.
- An underscore isn't a blank, so `Homo_sapiens` and `'Homo sapiens'` are different names.
- Species may have no name or the same name, and a node may have any number of children.
- A length may be negative and have any number of digits. Its exponent is at most 999 either way, since lengths are written out in full.
- A name on a root with one child is a species, and becomes a leaf under another root.
- Under `detect` and `scores`, a root with one child and an unquoted score as its label isn't a species, unless a NEXUS table explains it and no leaf has it. Under `detect` with no table, it's enough that the leaves are other such numbers, so the `100` of `((1,2)95)100;` is a species.
- A leaf has a root's number if it's the species that the table gives for that number, whether it's labelled by name, by that number or by another that gives the same name. The root's number is then a score, and isn't refused even if it fits two entries. So with `taxlabels A B C '2'`, the tree `((1,3,4))2;` has no `B`.
- A species' label is always a name. Each inner label is judged alone, so a tree can have both names and scores.
- `'95'`, `Apes/95`, `95|100`, `95/*` and a bare `nan` are names unless they're read with `scores`. On a root with one child, they're names even then.
- If every inner node, even the root, has a different whole number, those are names when they run on from 0, from 1 or from the count of species. Failing that, the tree is refused if one is over 100, and the caller has to say which they are.
- A score in a label wins over one in a comment. There the keys are tried in the order `support`, `posterior`, `prob`, `bootstrap`, `B`, `label`, and then a bare number. Only `support` can score a species or the root.
- Blanks, tabs and line ends around a comment's bare score aren't part of it, so `[ 95 ]` scores `95`. The comment itself is returned as it was written.
- In a comment, what's inside a quoted value or a list in braces is never a field. A list that isn't closed runs to the end of its comment.
- A field's value is in quotes, too, if it begins with a single quote, and the next one that isn't doubled comes just before the next field's separator or the comment's end. Blanks may surround it, and a doubled quote inside stands for one. Any other single quote means itself, even in a key or a list, and none changes where a comment ends.
- A value in double quotes that holds `=` or `]` has to be a whole key, value or item of a list. Otherwise it's refused, as one that has lost its closing quote.
- A quoted label is a name if a `support` comment follows it. That's how a name such as `1/2` is written.
- A NEXUS block that the library doesn't know is skipped, misspelled or not.
- Only a TAXA block or a TRANSLATE table numbers the species, and a DATA block doesn't. With neither, `(1,2)` has species named `1` and `2`.
- A NEXUS table names species and never inner nodes, and a TRANSLATE table covers only its own block. If there's a table or a TAXA block, a number that no table explains is refused. The last block needn't be closed.
- A species' label may fit two entries of TAXLABELS or TRANSLATE, one by name and the other by number or key. If the entry that it gets is also that of another species in the tree, the tree is refused at the first such label. Where entries share a name, a label that's that name counts as having each, and one that only fits those isn't refused.
- A tree command with only blanks and comments between its `=` and its `;` is refused at that semicolon. `tree t = '';` is a tree of one node.
- A list of taxa is refused if its size isn't its block's NTAX.
- If a line of a NEXUS file begins a table or a tree before the last command has its semicolon, the file is refused. So is a root whose label is an unquoted END, unless that comes straight after its parenthesis.
- Inside an unfinished NEXUS command, `#NEXUS` in any capitals, outside quotes and comments, is refused at its `#`, even if it's joined to the word before it, as in `:0.5#NEXUS`. If what's before the `#` is at fault by itself, as the length in `:1e#NEXUS` is, that's refused first. Double quotes don't hide it in a command that's skipped. In quotes, it never begins a file.
- A NEXUS command that the library doesn't know is skipped. But in a TREES block, one with an unquoted comma is refused, since it may be a table or a tree.

Writing:
- Comments other than scores aren't written.
- Names are compared by their bytes, so `Z` comes before `a`. Repeated and missing names are ordered by the first difference in the subtrees.
- A name that needs quotes gets single ones. A double quote only makes it need them as its first character.
- Scores are written and compared as text, so `100` and `100.0` differ.
- The old root is removed if it has no name and two children, and nothing would be lost. Its two edges then count as one, when a root is put in the middle.
- An old root between two different scores stays, with one child, so both scores are kept.
- A missing length is unknown. It isn't joined with a known one, other than 0, and both its halves are missing.
- The root's own length and score are only written from that root, which an outgroup or the midpoint may lead back to. Under another, an unnamed root with one child is dropped too, with all else that's above the first fork.
- A species can't be chosen as the root node, unless it's the root already. Choose its edge, or name it as the outgroup.
- An outgroup has to be exactly one side of a branch, and a repeated name stands for all that have it. The root goes in the middle of that branch, unless a node with just two edges is already on it.
- A tree of one node has its name in quotes. A tree's own name isn't written.

The midpoint:
- It's found after the old root, and what's above the first fork, are removed wherever the rules above remove them. So `(A:-1,B:3);` has one branch of 2, and gives `(A:1,B:1);`.
- A negative length counts as 0 in finding it, but is written as it was.
- If it's inside a branch, that's cut there with no rounding, and both pieces have its score. If it's on an inner node, that node is the root.
- Of several inner nodes that are joined there by branches that count as 0, the root is the fewest branches from the species whose name comes first. A missing name comes before any other. If several species have that name and lead to different nodes, the tree is refused.
- It's refused if a branch between species has no length, or else if no two species are more than 0 apart, counting negative lengths as 0.

A list of choices:
- The first choice that fits is used. An empty list is refused, and if nothing fits, the error has each choice's reason in order.
- A group ignores names that aren't species of the tree, such as an inner node's. It fits if some are left and they're an outgroup, and gives that outgroup's text.
- The ignored names are those of the choice that was used, in the order they were given, and as often.
- Edges that don't make a tree, and lengths that aren't decimals, are refused before any choice is tried, even if the list is empty.

Score once:
- If the written root has exactly two children, of any kind, their score goes on the first, and the second has none. That's so even if only the second had it, or the first is a species, so `(A,(B,C)95);` gives `(A[&support=95],(B,C));`.
- Two different scores there both stay, even `100` and `100.0`. So does the root's own score.
- The children are put in order before the score is touched. So where repeated names leave the order to the scores, a text that's read back and written again may have those two children the other way round.

The small caller:
- With `--try`, a tree that nothing fits gets an empty line, and the run goes on and ends with status 1. Damaged text stops it at once, and so does any refusal without `--try`.
- With `--try`, a tree whose text would have a line feed or a carriage return gets an empty line too, and the run ends with status 1. Its one line on standard error says so, and names no choice. No later choice is tried. Without `--try`, and in the library, such a tree is written as it is.
- `--score-once` comes after any `--names` or `--scores`, and before the root's options. It's a usage error with `--edges` or anywhere else, except after `--outgroup`, where every word is a name.
- Each `--try` needs a name, and only another `--try` or a last `--midpoint` can follow. Its other options are refused there, and any other word is a name.
