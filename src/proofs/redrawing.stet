// Any two drawings of a graph from one root have the same standard form.

part of drawings

// Returns whether each of `row` has a match in `others`, under the same link.
spec fn have_matches(row: [Drawing], others: [Drawing], graph: Graph, stem: Weight) -> Bool {
  every one in row {
    any other in others {
      one.above == other.above and identical(form(one, graph, stem), form(other, graph, stem))
    }
  }
}

spec fn form(drawing: Drawing, graph: Graph, stem: Weight) -> Shape {
  opaque

  standard(drawing.shape(graph, stem))
}

spec fn forms(row: [Drawing], graph: Graph, stem: Weight) -> [Shape] {
  row.map(drawing => form(drawing, graph, stem))
}

proof fn matches_are_a_reordering(a: [Drawing], b: [Drawing], graph: Graph, stem: Weight) {
  require a.all_distinct(child => child.above), b.all_distinct(child => child.above)
  require have_matches(a, b, graph, stem), have_matches(b, a, graph, stem)
  decreases a.size
  claim is_permutation(forms(a, graph, stem), forms(b, graph, stem))

  if a.size == 0 { return }
  at = b.find_where(other => other.above == a[0].above) else 0
  matches_are_a_reordering(a[1..], b.without(at), graph, stem)
  prove identical(forms(b.without(at), graph, stem), forms(b, graph, stem).without(at))
  prove identical(forms(a, graph, stem), [forms(b, graph, stem)[at]] + forms(a[1..], graph, stem))
}

proof fn drawings_agree(a: Drawing, b: Drawing, graph: Graph, stem: Weight) {
  require a.follows(graph.links), b.follows(graph.links), a.node == b.node, a.above == b.above
  claim identical(form(a, graph, stem), form(b, graph, stem))

  prove every one in a.children {
    every other in b.children {
      if one.above == other.above { identical(form(one, graph, stem), form(other, graph, stem)) }
    }
  } by {
    drawings_agree(one, other, graph, stem)
  }

  matches_are_a_reordering(a.children, b.children, graph, stem)
  (first, second) = (forms(a.children, graph, stem), forms(b.children, graph, stem))
  shapes.ordering_loses_nothing(first)
  shapes.only_one_order(shapes.in_order(first), second)
  prove identical(first, a.shape(graph, stem).children.map(child => standard(child)))
  prove identical(second, b.shape(graph, stem).children.map(child => standard(child)))
}

pub proof fn one_drawing_will_do(text: Str, one: Drawing, graph: Graph, root: Size, stem: Weight) {
  require one.is_of(graph, root), text == spelled(standard(one.shape(graph, stem))) + [';']
  claim is_standard_text(text, graph, root, stem)

  prove every other: Drawing {
    if other.is_of(graph, root) {
      identical(standard(one.shape(graph, stem)), standard(other.shape(graph, stem)))
    }
  } by {
    drawings_agree(one, other, graph, stem)
  }
}
