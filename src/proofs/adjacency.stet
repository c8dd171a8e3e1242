// Why an Adjacency has each node's links, and so `hang_from` follows them all.

part of graph

// Returns a node's links in order. One that has both its ends there is listed twice.
spec fn incident(links: [Link], node: Int) -> [Int] {
  claim result.size == degree(links, node)
  claim every link in result { 0 <= link < links.size and links[link].has_end(node) }
  claim every link in 0..links.size {
    if links[link].has_end(node) { result.has(link) }
  }

  claim every j in 0..result.size {
    every i in 0..j { result[i] != result[j] or links[result[j]].is_loop() }
  }

  if links.size == 0 { return [] }
  last = links.size - 1
  earlier = incident(links[..last], node)
  with_a = if links[last].a == node { earlier + [last] } else { earlier }
  if links[last].b == node { with_a + [last] } else { with_a }
}

// Returns where a node's run ends.
spec fn run_end(links: [Link], node: Int) -> Int {
  claim result >= degree(links, node)
  claim every earlier in 0..node { run_end(links, earlier) + degree(links, node) <= result }

  degree(links, node) + if node <= 0 { 0 } else { run_end(links, node - 1) }
}

// Returns whether `slots[start..end]` is `run`, backward.
spec fn is_run(slots: [Size], start: Int, end: Int, run: [Int]) -> Bool {
  start == end - run.size
    and every at in start..end { 0 <= at < slots.size and slots[at] == run[end - 1 - at] }
}

// Returns whether `found` has just the links at a node, and none twice unless it's a loop.
spec fn are_links_at(found: [Size], links: [Link], node: Int) -> Bool {
  (every link in found { link < links.size and links[link].has_end(node) })
    and (every link in 0..links.size {
      if links[link].has_end(node) {
        any other in found { other == link }
      }
    })
    and every j in 0..found.size {
      every i in 0..j { found[i] != found[j] or links[found[j]].is_loop() }
    }
}

proof fn run_has_the_links(slots: [Size], start: Int, end: Int, links: [Link], node: Int) {
  require is_run(slots, start, end, incident(links, node)), 0 <= start <= end <= slots.size
  claim are_links_at(slots[start..end], links, node)
}

proof fn children_stay(links: [Link], before: [Place], after: [Place], place: Place) {
  require has_its_children(links, before, place), before.size <= after.size
  require every at, was in before { after[at].node == was.node and after[at].link == was.link }
  claim has_its_children(links, after, place)
}
