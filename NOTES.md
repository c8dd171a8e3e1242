# Notes

## Rules that must always hold
1. **Distances.** Whichever root I choose, every two species are exactly as far apart as they were, to the last decimal digit.
2. **Scores.** A score divides the species into the same two groups after I change the root. It's never moved, lost or made up.
3. **Order.** Two trees that differ only in the order of their children give me the same text.
4. **Species.** No species is lost, added or renamed, whatever characters its name has.
5. **Reading back.** What the library writes, it reads back as the same tree, with names still names and scores still scores.
6. **Bad input.** Damaged text is refused with its line and column, and no tree is too deep or too wide for my program's stack.
