# Notes

## Rules that must always hold
1. **Distances.** Whichever root I choose, every two species are exactly as far apart as they were, to the last decimal digit.
2. **Scores.** A score divides the species into the same two groups after I change the root. It's never moved, lost or made up.
3. **Order.** Two trees that differ only in the order of their children give me the same text, by the same choice, or are both refused.
4. **Species.** No species is lost, added or renamed, whatever characters its name has, and whichever quotes it's in.
5. **Reading back.** What the library writes, it reads back as the same tree, with names still names and scores still scores, whatever quotes are in its names.
6. **Bad input.** Damaged text is refused with its line and column, and no tree is too deep or too wide for my program's stack.
7. **Midpoint.** Counting negative lengths as 0, the two species that are farthest apart are each exactly half that distance from a midpoint root, and no species is farther from it.
8. **Score once.** It's off unless I ask for it. It never changes the root, the choice used, the order of the children, a name or a length.
9. **Batches.** With `--try`, line N of the output is always tree N.
10. **Joined files.** A NEXUS file that's cut outside quotes and comments never changes or hides the trees of a sound NEXUS file after it, unless the text is refused.
11. **Skipped blocks.** A valid block that's skipped never changes which trees I get.

## Other rules
README.md gives the main ones, and the limits.

Reading a text:
- Text has to be UTF-8, and its first bad byte is refused. Damage in a tree or a NEXUS command that ends before that byte is reported instead. A damaged one ends at the next semicolon that's in no closed quote or comment.
- Byte-order marks and stray semicolons between trees or commands are skipped, and a text with no trees isn't an error.
- A tree needs its semicolon, and a name with a blank needs its quotes. Otherwise a cut-off file or a lost comma would go unnoticed.
- A label, a tree's name or an entry in a table means the same in either kind of quotes. A doubled quote inside stands for one, a quote later in a word means itself, and a word that's never closed is refused at its opening quote.
- An underscore isn't a blank, so `Homo_sapiens` and `'Homo sapiens'` are different names.
- Species may have no name or the same name, and a node may have any number of children.
- A length may be negative and have any number of digits. Its exponent is at most 999 either way, since lengths are written out in full.

Names and scores:
- A species' label is always a name. Each inner label is judged alone, so a tree can have both names and scores.
- If every inner node, even the root, has a different whole number, those are names when they run on from 0, from 1 or from the count of species. Failing that, the tree is refused if one is over 100, and the caller has to say which they are.
- On a root with one child, any label is a species, except an unquoted score under `detect` or `scores`. That one is a species in just two cases:
  - There's a NEXUS table, which explains it, and no leaf has that species under any label. If a leaf has, it's a score, and isn't refused even if it fits two entries. So with `taxlabels A B C '2'`, the tree `((1,3,4))2;` has no `B`.
  - There's no table, it's read with `detect`, no leaf has that label, and at least one leaf looks like a score of its kind. Whole numbers are one kind, and all other scores are the other.
- A score in a label wins over one in a comment. But under `detect`, a quoted label is a name if a `support` comment follows it, which is how a name such as `1/2` is written.

Comments:
- The keys for a score are tried in the order `support`, `posterior`, `prob`, `bootstrap`, `B`, `label`, and then a bare score, without any blanks, tabs or line ends around it. Only `support` can score a species or the root.
- What's inside a quoted value or a list in braces is never a field. A list that isn't closed runs to the end of its comment.
- A value in double quotes that holds `=` or `]` has to be a whole key, value or item of a list. Otherwise it's refused, as one that has lost its closing quote.
- A value is in single quotes if it begins with one, and the next that isn't doubled ends its field, apart from blanks. Any other single quote means itself, even in a key or a list.

NEXUS:
- Only a TAXA block or a TRANSLATE table numbers the species, and a TRANSLATE table covers only its own block. With either, a number that no table explains is refused. With neither, `(1,2)` has species named `1` and `2`.
- A tree that doubles a species by a label that fits two entries is refused at the first such label. Where entries share a name, a label that's that name counts as having each, and one that only fits those isn't refused.
- A list of taxa is refused if its size isn't its block's NTAX.
- A tree command with only blanks and comments between its `=` and its `;` is refused at that semicolon. `tree t = '';` is a tree of one node.
- The last block needn't be closed, but a command needs its semicolon. So a file is refused if a line begins a table or a tree inside another command. So is a root whose label is an unquoted END, unless that comes straight after its parenthesis.
- An unknown command is skipped. But in a TREES block, one with an unquoted comma is refused, since it may be a table or a tree.
- In a block's name, NTAX or a command that's skipped, only single quotes enclose a word. In such a command, one opens a word after a blank or any of `()[]{}/\,;:=*+-<>`, so the one in `5'end` means itself. If any of these words holds a semicolon, and anything but white space or that punctuation follows its closing quote, it's refused at its opening quote, as never closed.
- `#NEXUS`, in any capitals, only counts outside comments and the quotes that enclose a word. Inside an unfinished command it's refused at its `#`, even if it's joined to the word before it, as in `:0.5#NEXUS` or a skipped `file="#NEXUS"`. If what's before the `#` is at fault by itself, as the length in `:1e#NEXUS` is, that's refused first.

Writing:
- Names are compared by their bytes, so `Z` comes before `a`. Repeated and missing names are ordered by the first difference in the subtrees.
- A name that needs quotes gets single ones, and so does that of a tree of one node. A double quote only makes a name need them as its first character.
- A tree's own name isn't written.
- Scores are written and compared as text, so `100` and `100.0` differ.
- The old root is removed if it has no name and two children, and nothing would be lost. Its two edges then count as one, when a root is put in the middle. Between two different scores it stays, with one child, so both are kept.
- A missing length is unknown. It isn't joined with a known one, other than 0, and both its halves are missing.
- The root's own length and score are only written from that root, which an outgroup or the midpoint may lead back to. Under another, an unnamed root with one child is dropped too, with all else that's above the first fork.
- A species can't be chosen as the root node, unless it's the root already. Choose its edge, or name it as the outgroup.
- An outgroup has to be exactly one side of a branch, and a repeated name stands for all that have it. The root goes in the middle of that branch, unless a node with just two edges is already on it.

The midpoint:
- It's found after the old root, and what's above the first fork, are removed wherever the rules above remove them. So `(A:-1,B:3);` has one branch of 2, and gives `(A:1,B:1);`.
- A negative length counts as 0 in finding it, but is written as it was.
- If it's inside a branch, that's cut there with no rounding, and both pieces have its score. If it's on an inner node, that node is the root.
- Of several inner nodes that are joined there by branches that count as 0, the root is the fewest branches from the species whose name comes first. A missing name comes before any other. If several species have that name and lead to different nodes, the tree is refused.
- It's refused if a branch between species has no length, or else if no two species are more than 0 apart.

A list of choices:
- A group fits if some of its names are species of the tree, and those are an outgroup. A name that's ignored, such as an inner node's, comes back as often as it was given.
- An empty list is refused. Edges that don't make a tree, and lengths that aren't decimals, are refused before that, or before any choice is tried.

Score once:
- The score goes on the first of the root's two children even if that's a species, so `(A,(B,C)95);` gives `(A[&support=95],(B,C));`. The root's own score stays.
- The children are put in order before the score is touched. So where repeated names leave the order to the scores, a text that's read back and written again may have those two children the other way round.

The small caller:
- Without `--try`, any refusal stops the run at once, with status 1.
- With `--try`, a tree whose text would have a line feed or a carriage return is left out, and no later choice is tried. Its line on standard error says so, and names no choice.
- In a batch's line for each tree on standard error, a line break in a name is spelled `\n` or `\r`. In an error that stops the run, it's written as it is.
- Each `--try` needs a name, and only another `--try` or a last `--midpoint` can follow. The other options are refused there, and any other word is a name.
- An option that's out of place is a usage error, except after `--outgroup`, where every word is a name.
