// A tree with no root and no up or down. Lengths and scores are kept on the links between nodes, so
// nothing has to move when the tree is hung from another node.

part proofs/adjacency, proofs/reaching

import ./decimal { Exact }
import ./tree { Branch, Edge, Tree, WriteError }

// `support` is empty if there's none.
pub data Weight { length: Exact?, support: Str }

// The order of the ends means nothing.
pub data Link { a: Size, b: Size, weight: Weight }

// A node that has been removed keeps its number, and has no links.
pub data Graph { names: List<Str>, links: List<Link> }

// Returns whether a weight has just the length and the score that a branch spells.
pub spec fn is_weight_of(weight: Weight, branch: Branch) -> Bool {
  weight.support == branch.support and match weight.length {
    some(_) => identical(decimal.parse(branch.length), weight.length)
    none => branch.length == ""
  }
}

pub spec fn is_graph_of(graph: Graph, tree: Tree) -> Bool {
  graph.names.size == tree.nodes.size
    and graph.links.size == tree.edges.size
    and (every index, node in tree.nodes { graph.names[index] == node.name })
    and every index, edge in tree.edges {
      graph.links[index].a == edge.parent
        and graph.links[index].b == edge.child
        and is_weight_of(graph.links[index].weight, edge.branch)
    }
}

// Any set of nodes.
pub spec data Group { nodes: List<Int> }

pub spec fn Group.has(self, node: Int) -> Bool { @nodes.has(node) }
pub spec fn Group.is_crossed_by(self, link: Link) -> Bool { @has(link.a) != @has(link.b) }

pub spec fn Group.crossings(self, links: [Link]) -> Int {
  links.count(link => @is_crossed_by(link))
}

// Returns whether the links are in one piece, so that they can't be divided without cutting one.
pub spec fn is_connected(links: [Link]) -> Bool {
  every group: Group {
    if group.crossings(links) == 0 {
      every one in links {
        every other in links { group.has(one.a) == group.has(other.a) }
      }
    }
  }
}

// Returns whether no link leads to the root, and no two lead to the same node.
pub spec fn leads_away_from(links: [Link], root: Int) -> Bool {
  every j, link in links {
    link.b != root and every i in 0..j { links[i].b != link.b }
  }
}

pub spec fn Graph.has_its_ends(self) -> Bool {
  every link in @links { link.a < @names.size and link.b < @names.size }
}

pub spec fn Graph.has_no_loop(self) -> Bool {
  every link in @links { not link.is_loop() }
}

pub spec fn Graph.is_tree(self, root: Int) -> Bool {
  0 <= root < @names.size
    and @links.size == @names.size - 1
    and @has_its_ends()
    and @has_no_loop()
    and leads_away_from(@links, root)
    and is_connected(@links)
}

// The caller may have built or changed the tree, so it's checked here.
pub fn of(tree: Tree) -> Graph {
  // Each node keeps its name, and each edge its ends, its length and its score.
  claim if succeeds { is_graph_of(result, tree) }
  claim if succeeds { result.is_tree(tree.root) }

  if not has_one_parent_each(tree) { fail WriteError.not_a_tree }
  graph = Graph {
    names: tree.nodes.map(node => node.name[..]),
    links: tree.edges.map(edge => Link {
      a: edge.parent,
      b: edge.child,
      weight: weight_of(edge.branch),
    }),
  }

  // With one parent each, any nodes that form a cycle are cut off from the root.
  if graph.hang_from(tree.root).size != tree.nodes.size { fail WriteError.not_a_tree }
  proof all_are_reached(graph, tree.root, graph.hang_from(tree.root))
  graph
}

// Returns whether the root has no parent, and every other node has one.
fn has_one_parent_each(tree: Tree) -> Bool {
  claim if result {
    tree.root < tree.nodes.size
      and tree.edges.size == tree.nodes.size - 1
      and every j, edge in tree.edges {
        max(edge.parent, edge.child) < tree.nodes.size
          and edge.child != tree.root
          and every i in 0..j { tree.edges[i].child != edge.child }
      }
  }

  size = tree.nodes.size
  if tree.root >= size or tree.edges.size != size - 1 { return false }

  var has_parent = List.filled(size, false)
  for edge in tree.edges {
    if edge.parent >= size or edge.child >= size or has_parent[edge.child] { return false }
    has_parent[edge.child] = true
  }

  not has_parent[tree.root]
}

pub fn weight_of(branch: Branch) -> Weight {
  claim fails == (branch.length != "" and decimal.parse(branch.length) is none)
  claim if succeeds { is_weight_of(result, branch) }

  if branch.length.is_empty() { return Weight { length: none, support: branch.support } }
  length = decimal.parse(branch.length) else fail WriteError.bad_length(branch.length)
  Weight { length, support: branch.support }
}

// Returns the score of a branch that's made of these two, or none if they have different ones.
pub fn Weight.support_shared_with(self, other: Weight) -> Str? {
  // No score is lost or made up.
  claim if result is some(shared) {
    every score: Str {
      if score != "" {
        (score == shared) == (score == @support or score == other.support)
      }
    }
  }

  if @support.is_empty() { return other.support }
  if other.support.is_empty() or other.support == @support { @support } else { none }
}

pub fn Link.other_end(self, node: Size) -> Size {
  claim if @a == node or @b == node { (node, result) == (@a, @b) or (node, result) == (@b, @a) }

  if @a == node { @b } else { @a }
}

pub fn Link.touches(self, node: Size) -> Bool { @a == node or @b == node }

pub spec fn Link.has_end(self, node: Int) -> Bool { @a == node or @b == node }

pub spec fn Link.joins(self, x: Int, y: Int) -> Bool {
  (@a == x and @b == y) or (@a == y and @b == x)
}

pub spec fn Link.is_loop(self) -> Bool { @a == @b }

// Returns how many ends of links are at a node.
pub spec fn degree(links: [Link], node: Int) -> Int {
  claim result >= 0

  links.sum(link => Int(link.a == node) + Int(link.b == node))
}

// Returns a node's links in order. It looks at them all, so use an Adjacency to ask of every node.
pub fn Graph.links_at(self, node: Size) -> List<Size> {
  claim result.size <= degree(@links, node)
  claim if @has_no_loop() { result.size == degree(@links, node) }

  var found = List<Size>()
  for index, link in @links {
    invariant found.size <= degree(@links[..index], node)

    if link.touches(node) { found.push(index) }
  }

  found
}

// The positions from `start` up to but not including `end`.
pub data Span { start: Size = 0, end: Size = 0 }

pub fn Span.count(self) -> Int { @end - @start }

// Where a node is once the graph hangs from a root. `link` is the one above it, and `children` are
// positions in the list of places.
pub data Place { node: Size, link: Size?, children: Span = Span {} }

// Returns whether a place's children are across each of its node's links, but for the one above it.
pub spec fn has_its_children(links: [Link], places: [Place], place: Place) -> Bool {
  Span { start, end } = place.children
  start <= end <= places.size
    and (every at in start..end { is_child(links, place, places[at].node, places[at].link) })
    and (every link in 0..links.size {
      if links[link].has_end(place.node) and place.link != link {
        any at in start..end { places[at].link == link }
      }
    })
    and every j in start..end {
      every i in start..j {
        places[i].link != places[j].link or places[j].node == place.node
      }
    }
}

pub spec fn is_child(links: [Link], parent: Place, node: Int, above: Size?) -> Bool {
  above is some(link)
    and link < links.size
    and above != parent.link
    and links[link].joins(parent.node, node)
}

// Returns whether `places` is the graph as it hangs from `root`, a level at a time.
pub spec fn is_hung(links: [Link], root: Int, places: [Place]) -> Bool {
  places.size > 0
    and places[0].node == root
    and places[0].link is none
    and first_child(places, places.size) == places.size
    and every at, place in places {
      at < place.children.start
        and place.children.start == first_child(places, at)
        and has_its_children(links, places, place)
    }
}

// Each place's children follow those of the place before.
pub spec fn first_child(places: [Place], at: Int) -> Int {
  if 0 < at <= places.size { places[at - 1].children.end } else { 1 }
}

// Returns the nodes that can be reached from `root`, a level at a time. So the root is first, and a
// node's children are side by side, somewhere after it.
pub fn Graph.hang_from(self, root: Size) -> List<Place> {
  claim is_hung(@links, root, result)

  adjacency = Adjacency.new(self)
  var places: List<Place> = [Place { node: root, link: none }], at = 0
  while at < places.size {
    invariant first_child(places, at) == places.size

    invariant every done in 0..at { has_its_children(@links, places, places[done]) }

    place = places[at]
    start = places.size
    links = adjacency.links_at(place.node)
    spec before = places
    proof run_has_the_links(
      adjacency.links,
      adjacency.starts[place.node],
      adjacency.starts[place.node + 1],
      @links,
      place.node,
    )
    for index, link in links {
      invariant every child in start..places.size {
        is_child(@links, place, places[child].node, places[child].link)
      }

      invariant every done in 0..index {
        place.link == links[done]
          or any child in start..places.size { places[child].link == links[done] }
      }

      invariant every child in start..places.size {
        every later in index..links.size {
          places[child].link != links[later] or @links[links[later]].is_loop()
        }
      }

      if place.link == link { continue }
      places.push(Place { node: @links[link].other_end(place.node), link })
    }

    places[at].children = Span { start, end: places.size }
    prove has_its_children(@links, places, places[at])
    prove every done in 0..at { has_its_children(@links, places, places[done]) } by {
      children_stay(@links, before, places, before[done])
    }

    at += 1
  }

  places
}

// The links at each node, in one list. Those of node `n` begin at `starts[n]`.
type Adjacency { starts: List<Size>, links: List<Size> }

fn Adjacency.new(graph: Graph) -> Adjacency {
  claim result.starts.size == graph.names.size + 1
  claim every node in 0..graph.names.size {
    is_run(result.links, result.starts[node], result.starts[node + 1], incident(graph.links, node))
  }

  var starts = List<Size>.filled(graph.names.size + 1, 0)
  for index, link in graph.links {
    invariant every node in 0..starts.size { starts[node] == degree(graph.links[..index], node) }

    starts[link.a] += 1
    starts[link.b] += 1
  }

  // Each node's run is filled from its end, which leaves `starts` at its beginning.
  for node in 1..starts.size {
    invariant every done in 0..node { starts[done] == run_end(graph.links, done) }
    invariant every later in node..starts.size { starts[later] == degree(graph.links, later) }

    starts[node] += starts[node - 1]
  }

  spec ends = starts
  prove every j in 0..ends.size {
    every i in 0..j { ends[i] + degree(graph.links, j) <= ends[j] }
  }

  var links = List<Size>.filled(2 * graph.links.size, 0)
  for index, link in graph.links {
    invariant starts.size == ends.size
    invariant every node in 0..starts.size {
      is_run(links, starts[node], ends[node], incident(graph.links[..index], node))
    }

    prove degree(graph.links[..=index], link.a) <= degree(graph.links, link.a)
    prove degree(graph.links[..=index], link.b) <= degree(graph.links, link.b)
    for node in [link.a, link.b] {
      starts[node] -= 1
      links[starts[node]] = index
    }
  }

  Adjacency { starts, links }
}

fn Adjacency.links_at(self, node: Size) -> [Size] { @links[@starts[node]..@starts[node + 1]] }
