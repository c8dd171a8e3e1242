// Why the checks in `of` only pass a tree: no node is reached twice, so counting the places shows
// that each is reached.

part of graph

// Returns the position of a place's parent, which is before `limit`.
spec fn parent_before(places: [Place], at: Int, limit: Int) -> Int {
  require 0 <= limit <= places.size, 1 <= at < first_child(places, limit)
  claim 0 <= result < limit
  claim first_child(places, result) <= at < places[result].children.end

  if first_child(places, limit - 1) <= at {
    limit - 1
  } else {
    parent_before(places, at, limit - 1)
  }
}

pub proof fn links_lead_down(links: [Link], root: Int, places: [Place], at: Int) {
  require is_hung(links, root, places), leads_away_from(links, root), 0 < at < places.size
  decreases at
  claim places[at].link is some(link)
    and link < links.size
    and links[link].b == places[at].node
    and links[link].a == places[parent_before(places, at, places.size)].node
    and not links[link].is_loop()

  parent = parent_before(places, at, places.size)
  if parent > 0 { links_lead_down(links, root, places, parent) }
}

pub proof fn nodes_differ(links: [Link], root: Int, places: [Place], i: Int, j: Int) {
  require is_hung(links, root, places), leads_away_from(links, root)
  require 0 <= i < places.size, 0 <= j < places.size
  decreases i + j
  claim i == j or places[i].node != places[j].node

  if i > 0 { links_lead_down(links, root, places, i) }
  if j > 0 { links_lead_down(links, root, places, j) }
  if i > 0 and j > 0 {
    above_i = parent_before(places, i, places.size)
    above_j = parent_before(places, j, places.size)
    nodes_differ(links, root, places, above_i, above_j)
  }
}

// A place below the top has the link above it, and another for its first child.
pub proof fn inner_place_has_two_links(links: [Link], root: Int, places: [Place], at: Int) {
  require is_hung(links, root, places), 0 <= at < places.size
  require places[at].link is not none, places[at].children.count() > 0
  claim degree(links, places[at].node) >= 2

  place = places[at]
  child = places[place.children.start]
  prove is_child(links, places[parent_before(places, at, places.size)], place.node, place.link)
  prove is_child(links, place, child.node, child.link)
  later = max(place.link else 0, child.link else 0)
  prove degree(links[..later], place.node) >= 1
  prove degree(links[later..], place.node) >= 1
}

proof fn is_with_the_root(links: [Link], root: Int, places: [Place], group: Group, at: Int) {
  require is_hung(links, root, places), group.crossings(links) == 0, 0 <= at < places.size
  decreases at
  claim group.has(places[at].node) == group.has(root)

  if at > 0 {
    is_with_the_root(links, root, places, group, parent_before(places, at, places.size))
  }
}

proof fn all_are_reached(graph: Graph, root: Int, places: [Place]) {
  require is_hung(graph.links, root, places), places.size == graph.names.size
  require leads_away_from(graph.links, root), graph.has_its_ends(), 0 <= root < graph.names.size
  require graph.links.size == graph.names.size - 1
  claim graph.is_tree(root)

  links = graph.links
  prove every j in 0..places.size {
    every i in 0..j { places[i].node != places[j].node }
  } by {
    nodes_differ(links, root, places, i, j)
  }

  prove every at in 1..places.size {
    any link in links { link.b == places[at].node and not link.is_loop() }
  } by {
    links_lead_down(links, root, places, at)
  }

  pigeonhole_in_range(places, place => Int(place.node), 0, places.size)
  prove every link in links {
    (any place in places { place.node == link.a }) and any place in places { place.node == link.b }
  }

  prove every group: Group {
    every at in 0..places.size {
      if group.crossings(links) == 0 { group.has(places[at].node) == group.has(root) }
    }
  } by {
    is_with_the_root(links, root, places, group, at)
  }
}
