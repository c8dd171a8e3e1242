// Reads and writes evolutionary trees in Newick notation.
