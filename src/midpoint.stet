// Finds the point halfway along the longest path between two species. Throughout this module, a
// negative length counts as 0.

import ./decimal { Exact }
import ./graph { Graph, Link, Place, degree, inner_place_has_two_links }
import ./totals { Total }
import ./tree { WriteError }

// `offset` is measured from the link's end `a`.
pub type Point = node(Size) | on_link(link: Size, offset: Exact)

// The graph's leaves have to be just its species.
pub fn find(graph: Graph) -> Point {
  // A species never becomes the root. That the point is halfway is only tested.
  claim if succeeds and result is :node(node) { degree(graph.links, node) >= 2 }

  lengths = graph.links.map(link => counted_length(link))
  if lengths.all(length => length.is_zero()) { fail WriteError.no_species_are_apart }

  // The species that's farthest from any node is at one end of a longest path.
  end = farthest_from(graph, lengths, graph.links[0].a)
  places = graph.hang_from(end)
  path = longest_path(places, lengths)

  var left = Total.of(path.length.exact().half())
  for at in path.steps {
    place = places[at]
    link = place.link else panic("only the top has no link")
    if lengths[link].is_less_than(left) {
      // allow(slow-guard): it repeats the comparison above, which stops with the shorter number.
      left.subtract(lengths[link])
      continue
    }

    if lengths[link] == left and is_inner(place) {
      nearest = nearest_to_first_species(graph, lengths, places, at)
      proof inner_place_has_two_links(graph.links, end, places, nearest)
      return :node(places[nearest].node)
    }

    leads_down = graph.links[link].b == place.node
    offset = if leads_down { left.exact() } else { lengths[link].exact().minus(left.exact()) }
    return :on_link(link, offset)
  }

  panic("a path is longer than its half")
}

fn counted_length(link: Link) -> Total {
  length = link.weight.length else fail WriteError.missing_length
  if length.is_negative() { Total.zero() } else { Total.of(length) }
}

// The top is a species wherever this is asked.
fn is_inner(place: Place) -> Bool { place.link is not none and place.children.count() > 0 }

fn farthest_from(graph: Graph, lengths: [Total], node: Size) -> Size {
  places = graph.hang_from(node)
  end = longest_path(places, lengths).steps.last() else panic("the node has a link")
  places[end].node
}

// `steps` are the positions of the places that a path goes down to, one link at a time.
data Descent { steps: List<Size>, length: Total }

// Returns a longest path from the top to a leaf.
fn longest_path(places: [Place], lengths: [Total]) -> Descent {
  // A place's height includes the link above it.
  var heights = List.filled(places.size, Total.zero())
  var tallest_child = List<Size?>.filled(places.size, none)
  for at, place in reverse places {
    if place.children.count() > 0 {
      var tallest = place.children.start
      for child in tallest + 1..place.children.end {
        if heights[tallest].is_less_than(heights[child]) { tallest = child }
      }

      // It's moved and not copied, since it may have any number of digits.
      heights.swap(at, tallest)
      tallest_child[at] = tallest
    }

    if place.link is some(link) { heights[at].add(lengths[link]) }
  }

  var steps = List<Size>(), at = 0
  while tallest_child[at] is some(child) {
    steps.push(child)
    at = child
  }

  Descent { steps, length: heights[0] }
}

// Of the inner nodes at the midpoint, returns the position of the one that's fewest links from the
// species whose name comes first. The others all hang from `highest`, by links of length 0.
fn nearest_to_first_species(
  graph: Graph,
  lengths: [Total],
  places: [Place],
  highest: Size,
) -> Size {
  proved require highest < places.size and is_inner(places[highest])
  claim if succeeds { result < places.size and is_inner(places[result]) }

  // For each place, this is the first of those nodes on its way to the midpoint.
  var nearest = List.filled(places.size, highest)
  for at in highest..places.size {
    for child in places[at].children.start..places[at].children.end {
      is_at_midpoint = nearest[at] == at
        and is_inner(places[child])
        and places[child].link is some(link)
        and lengths[link].is_zero()

      nearest[child] = if is_at_midpoint { child } else { nearest[at] }
    }
  }

  var first = 0
  for at, place in places {
    if not is_inner(place) and graph.names[place.node] < graph.names[places[first].node] {
      first = at
    }
  }

  name = graph.names[places[first].node]
  for at, place in places {
    if nearest[at] != nearest[first] and not is_inner(place) and graph.names[place.node] == name {
      fail WriteError.midpoint_is_ambiguous(name)
    }
  }

  nearest[first]
}
