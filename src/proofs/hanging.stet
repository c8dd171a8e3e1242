// The list that the writer starts from is one drawing of the graph.

part of writer

spec fn drawing_at(places: [Place], at: Int) -> Drawing {
  decreases (max(places.size - at, 0), places.size + 1)

  place = places.get(at) else return Drawing { node: 0, above: none, children: [] }
  Span { start, end } = place.children
  children = if at < start <= end <= places.size {
    drawings_below(places, at, start, end)
  } else {
    []
  }

  Drawing { node: place.node, above: place.link, children }
}

spec fn drawings_below(places: [Place], parent: Int, start: Int, end: Int) -> [Drawing] {
  require 0 <= parent < start <= end <= places.size
  decreases (max(places.size - parent, 0), end)

  if start == end { return [] }
  drawings_below(places, parent, start, end - 1) + [drawing_at(places, end - 1)]
}

proof fn drawings_below_are(places: [Place], parent: Int, start: Int, end: Int) {
  require 0 <= parent < start <= end <= places.size

  spec row = drawings_below(places, parent, start, end)

  claim row.size == end - start
    and every index, drawing in row { identical(drawing, drawing_at(places, start + index)) }

  if start < end { drawings_below_are(places, parent, start, end - 1) }
}

proof fn places_are_a_drawing(graph: Graph, root: Size, places: [Place], at: Int) {
  require is_hung(graph.links, root, places), graph.has_no_loop(), 0 <= at < places.size
  decreases places.size - at
  claim drawing_at(places, at).follows(graph.links)

  Span { start, end } = places[at].children
  drawing = drawing_at(places, at)
  drawings_below_are(places, at, start, end)
  prove every index, child in drawing.children {
    child.node == places[start + index].node and child.above == places[start + index].link
  }

  prove drawing.has_its_children(graph.links)
  prove every index, child in drawing.children { child.follows(graph.links) } by {
    places_are_a_drawing(graph, root, places, start + index)
  }
}

spec fn are_captioned(subtrees: [Subtree], places: [Place], graph: Graph, stem: Weight) -> Bool {
  subtrees.size == places.size and every at, place in places {
    subtrees[at].children == place.children
      and graph.names.get(place.node) == subtrees[at].first_name
      and subtrees[at].caption == drawings.caption_at(
        graph,
        stem,
        place.node,
        place.link,
        place.children.start == place.children.end,
      )
  }
}

proof fn list_has_its_shape(
  subtrees: [Subtree],
  places: [Place],
  graph: Graph,
  stem: Weight,
  at: Int,
) {
  require is_in_levels(subtrees),
    are_captioned(subtrees, places, graph, stem),
    0 <= at < places.size
  decreases places.size - at
  claim identical(shape_of(subtrees, subtrees[at]), drawing_at(places, at).shape(graph, stem))

  Span { start, end } = places[at].children
  levels_are_sound(subtrees, at)
  children_of(subtrees, subtrees[at])
  drawings_below_are(places, at, start, end)
  prove every child in start..end {
    identical(shape_of(subtrees, subtrees[child]), drawing_at(places, child).shape(graph, stem))
  } by {
    list_has_its_shape(subtrees, places, graph, stem, child)
  }
}
