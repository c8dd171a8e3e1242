// A rule that compares two calls of the library.

import ./newick
import ./src/drawings { Drawing }
import ./src/graph
import ./src/tree { Tree }

// **Order.** Two trees that can be drawn alike differ only in the order of their children, and in
// how they're numbered. From their own roots, they give the same text.
pub proof fn order_makes_no_difference(a: Tree, b: Tree, a_drawing: Drawing, b_drawing: Drawing) {
  claim if newick.write(a, :as_given) returns a_text
      and newick.write(b, :as_given) returns b_text
      and graph.of(a) returns a_graph
      and graph.of(b) returns b_graph
      and graph.weight_of(a.stem) returns a_stem
      and graph.weight_of(b.stem) returns b_stem
      and a_drawing.is_of(a_graph, a.root)
      and b_drawing.is_of(b_graph, b.root)
      and identical(a_drawing.shape(a_graph, a_stem), b_drawing.shape(b_graph, b_stem)) {
    a_text == b_text
  }
}
