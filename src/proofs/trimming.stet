// What's above the first fork divides no species, so removing it makes no difference to them.

part of divisions

// Nodes that are only linked to each other and to `fork`.
spec data Stem { nodes: List<Int>, fork: Int }

spec fn Stem.misses(self, link: Link) -> Bool { not @nodes.has(link.a) and not @nodes.has(link.b) }
spec fn Stem.reaches(self, node: Int) -> Bool { node == @fork or @nodes.has(node) }

spec fn Stem.is_trimmed(self, before: [Link], after: [Link]) -> Bool {
  not @nodes.has(@fork)
    and is_connected(before)
    and (any link in before { link.has_end(@fork) })
    and (every link in before { @misses(link) or (@reaches(link.a) and @reaches(link.b)) })
    and identical(after, before.filter(link => @misses(link)))
}

proof fn stem_goes_with_fork(stem: Stem, before: [Link], after: [Link], group: Group) {
  require stem.is_trimmed(before, after)
  claim moved(group, stem.nodes, stem.fork).crossings(before) == group.crossings(after)
  claim group.crossings(before)
    == group.crossings(after)
      + before.count(link => group.is_crossed_by(link) and not stem.misses(link))

  wider = moved(group, stem.nodes, stem.fork)
  count_same(
    before,
    link => wider.is_crossed_by(link),
    link => stem.misses(link) and group.is_crossed_by(link),
  )
}

proof fn rest_is_connected(stem: Stem, before: [Link], after: [Link], group: Group, node: Int) {
  require stem.is_trimmed(before, after), group.crossings(after) == 0
  require not stem.nodes.has(node), any link in before { link.has_end(node) }
  claim group.has(node) == group.has(stem.fork)

  stem_goes_with_fork(stem, before, after, group)
}

spec fn Stem.is_apart_from(self, links: [Link], sides: Sides) -> Bool {
  sides.left.size > 0
    and sides.right.size > 0
    and every node in sides.nodes() { is_leaf(links, node) and not @nodes.has(node) }
}

proof fn trimmed_cut(
  stem: Stem,
  before: [Link],
  after: [Link],
  link: Link,
  sides: Sides,
  group: Group,
) {
  require stem.is_trimmed(before, after), stem.is_apart_from(before, sides)
  require any other in before { identical(other, link) }
  claim if cuts_off(before, link, sides, group) {
    stem.misses(link) and divides(after, link, sides)
  }

  claim if stem.misses(link) and cuts_off(after, link, sides, group) {
    divides(before, link, sides)
  }

  stem_goes_with_fork(stem, before, after, group)
  if group.crossings(after) == 0 {
    rest_is_connected(stem, before, after, group, sides.nodes()[0])
    rest_is_connected(stem, before, after, group, sides.nodes()[sides.left.size])
  }

  // A cut of what's left was a cut of the whole, with the stem on the fork's side.
  prove if stem.misses(link) and cuts_off(after, link, sides, group) {
    cuts_off(before, link, sides, moved(group, stem.nodes, stem.fork))
  }
}

proof fn trimmed_agrees(stem: Stem, before: [Link], after: [Link], sides: Sides) {
  require stem.is_trimmed(before, after), stem.is_apart_from(before, sides)
  claim agree_on(before, after, sides)

  prove every link in before {
    every group: Group {
      (if cuts_off(before, link, sides, group) {
        stem.misses(link) and divides(after, link, sides)
      })
        and if stem.misses(link) and cuts_off(after, link, sides, group) {
          divides(before, link, sides)
        }
    }
  } by {
    trimmed_cut(stem, before, after, link, sides, group)
  }

  prove every link in before {
    divides(before, link, sides) == (stem.misses(link) and divides(after, link, sides))
  }

  prove has_gap(after, sides) == has_gap(before, sides)
  prove every score: Str {
    has_score(after, sides, score) == has_score(before, sides, score)
  }

  prove every places: Size {
    distance(after, sides, places) == distance(before, sides, places)
  }
}

// Returns whether `fork` is the first place that doesn't have exactly one child.
spec fn is_first_fork(graph: Graph, root: Int, places: [Place], fork: Int) -> Bool {
  graph.is_tree(root)
    and is_hung(graph.links, root, places)
    and 0 <= fork < places.size
    and places[fork].children.count() != 1
    and every at in 0..fork { places[at].children.count() == 1 }
}

spec fn stem_above(places: [Place], fork: Int) -> Stem {
  require 0 <= fork < places.size

  Stem { nodes: places[..fork].map(place => Int(place.node)), fork: places[fork].node }
}

proof fn child_is_next(graph: Graph, root: Int, places: [Place], fork: Int, at: Int) {
  require is_first_fork(graph, root, places, fork), 0 <= at <= fork
  claim places[at].children.start == at + 1

  if at > 0 { child_is_next(graph, root, places, fork, at - 1) }
}

proof fn two_links(links: [Link], node: Int, one: Int, other: Int, keep: fn(Link) -> Bool) {
  require 0 <= one < links.size, 0 <= other < links.size, one != other
  require every index in [one, other] { links[index].has_end(node) and keep(links[index]) }
  claim degree(links, node) >= degree(links.filter(keep), node) >= 2

  middle = max(one, other)
  prove degree(links[..middle].filter(keep), node) >= 1
  prove degree(links[middle..].filter(keep), node) >= 1
  filter_join(links[..middle], links[middle..], keep)
}

proof fn stem_is_a_chain(graph: Graph, root: Int, places: [Place], fork: Int, at: Int) {
  require is_first_fork(graph, root, places, fork), 0 <= at < fork
  claim at == 0 or degree(graph.links, places[at].node) >= 2
  claim every link in graph.links {
    stem = stem_above(places, fork)
    if link.has_end(places[at].node) { stem.reaches(link.a) and stem.reaches(link.b) }
  }

  child_is_next(graph, root, places, fork, at)
  prove every k in 0..=fork { stem_above(places, fork).reaches(places[k].node) }
  prove is_child(graph.links, places[at], places[at + 1].node, places[at + 1].link)
  if at > 0 {
    child_is_next(graph, root, places, fork, at - 1)
    prove is_child(graph.links, places[at - 1], places[at].node, places[at].link)
    two_links(
      graph.links,
      places[at].node,
      places[at].link else 0,
      places[at + 1].link else 0,
      _ => true,
    )
  }
}

proof fn rest_is_off_the_stem(graph: Graph, root: Int, places: [Place], fork: Int, at: Int) {
  require is_first_fork(graph, root, places, fork), fork <= at < places.size
  claim not stem_above(places, fork).nodes.has(places[at].node)

  prove every above in 0..fork { places[above].node != places[at].node } by {
    nodes_differ(graph.links, root, places, above, at)
  }
}

// The fork keeps at least two links, unless it's a leaf. Then it keeps none.
proof fn fork_is_no_leaf(graph: Graph, root: Int, places: [Place], fork: Int, after: [Link]) {
  require is_first_fork(graph, root, places, fork),
    stem_above(places, fork).is_trimmed(graph.links, after)
  claim after.size == 0
    or degree(graph.links, places[fork].node) >= degree(after, places[fork].node) >= 2

  stem = stem_above(places, fork)
  child_is_next(graph, root, places, fork, fork)
  prove has_its_children(graph.links, places, places[fork])
  if places[fork].children.count() > 0 {
    rest_is_off_the_stem(graph, root, places, fork, fork + 1)
    rest_is_off_the_stem(graph, root, places, fork, fork + 2)
    two_links(
      graph.links,
      stem.fork,
      places[fork + 1].link else 0,
      places[fork + 2].link else 0,
      link => stem.misses(link),
    )
    return
  }

  if fork > 0 {
    child_is_next(graph, root, places, fork, fork - 1)
    prove is_child(graph.links, places[fork - 1], places[fork].node, places[fork].link)
    prove stem.nodes[fork - 1] == places[fork - 1].node
  }

  alone = Group { nodes: [stem.fork] }
  prove every link in after { not link.has_end(stem.fork) }
  if after.size > 0 {
    rest_is_connected(stem, graph.links, after, alone, after[0].a)
  }
}

proof fn trimming_keeps_leaves(graph: Graph, root: Int, stem: Stem, after: [Link]) {
  require stem.is_trimmed(graph.links, after),
    degree(graph.links, stem.fork) >= degree(after, stem.fork) >= 2
  require stem.reaches(root), every node in stem.nodes { not is_species(graph, root, node) }
  claim keeps_species(graph, root, after)

  prove every node: Size {
    if stem.nodes.has(node) { degree(after, node) == 0 }
  }

  prove every node: Size {
    stem.reaches(node) or degree(after, node) == degree(graph.links, node)
  }

  prove every group: Group {
    every link in after {
      if group.crossings(after) == 0 { group.has(link.a) == group.has(stem.fork) }
    }
  } by {
    rest_is_connected(stem, graph.links, after, group, link.a)
  }

  prove every sides: Sides {
    if stem.is_apart_from(graph.links, sides) { agree_on(graph.links, after, sides) }
  } by {
    trimmed_agrees(stem, graph.links, after, sides)
  }
}

pub proof fn trimming_keeps_species(
  graph: Graph,
  root: Int,
  places: [Place],
  fork: Int,
  gone: Set<Size>,
  after: [Link],
) {
  require is_first_fork(graph, root, places, fork),
    graph.names[root] == "",
    is_leaf(graph.links, root)
  require every node: Size {
    gone.has(node) == any at in 0..fork { places[at].node == node }
  }

  require identical(
    after,
    graph.links.filter(link => not gone.has(link.a) and not gone.has(link.b)),
  )
  claim after.size == 0 or keeps_species(graph, root, after)
  claim leads_away_from(after, places[fork].node)

  stem = stem_above(places, fork)
  prove every at in 0..fork {
    not is_species(graph, root, places[at].node) and every link in graph.links {
      if link.has_end(places[at].node) { stem.reaches(link.a) and stem.reaches(link.b) }
    }
  } by {
    stem_is_a_chain(graph, root, places, fork, at)
  }

  rest_is_off_the_stem(graph, root, places, fork, fork)
  if fork > 0 {
    child_is_next(graph, root, places, fork, fork - 1)
    prove is_child(graph.links, places[fork - 1], places[fork].node, places[fork].link)
  }

  filter_same(
    graph.links,
    link => stem.misses(link),
    link => not gone.has(link.a) and not gone.has(link.b),
  )
  prove stem.is_trimmed(graph.links, after)
  if fork > 0 { links_lead_down(graph.links, root, places, fork) }
  prove every link in after { link.b != stem.fork }
  fork_is_no_leaf(graph, root, places, fork, after)
  if after.size > 0 { trimming_keeps_leaves(graph, root, stem, after) }
}
