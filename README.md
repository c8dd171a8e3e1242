# newick

Reads and writes evolutionary trees in Newick notation, for a program in C++. SPEC.md says what it's for, and NOTES.md has its rules.
