// The ways to draw a graph from a root, which differ only in the order of their children. Only
// claims use this module.

part proofs/redrawing

import ./captions { Role }
import ./graph { Graph, Link, Weight }
import ./shapes { Shape, spelled, standard }

// `above` is the link that leads to this node, or none at the root.
pub spec data Drawing { node: Size, above: Size?, children: List<Drawing> }

// Returns whether each node has one child across each of its links, but for the one above it.
pub spec fn Drawing.follows(self, links: [Link]) -> Bool {
  @has_its_children(links) and every child in @children { child.follows(links) }
}

pub spec fn Drawing.has_its_children(self, links: [Link]) -> Bool {
  (every child in @children {
    child.above is some(link)
      and link < links.size
      and child.above != @above
      and links[link].joins(@node, child.node)
  })
    and (every link in 0..links.size {
      if links[link].has_end(@node) and @above != link {
        any child in @children { child.above == link }
      }
    })
    and @children.all_distinct(child => child.above)
}

pub spec fn Drawing.is_of(self, graph: Graph, root: Size) -> Bool {
  @node == root and @above is none and @follows(graph.links)
}

// Returns the drawing with names, lengths and scores in place of its numbers.
pub spec fn Drawing.shape(self, graph: Graph, stem: Weight) -> Shape {
  Shape {
    caption: caption_at(graph, stem, @node, @above, @children.size == 0),
    first_name: name_at(graph, @node).bytes,
    children: @children.map(child => child.shape(graph, stem)),
  }
}

spec fn name_at(graph: Graph, node: Size) -> Str { graph.names.get(node) else "" }

pub spec fn caption_at(
  graph: Graph,
  stem: Weight,
  node: Size,
  above: Size?,
  is_leaf: Bool,
) -> [u8] {
  role: Role = match (above, is_leaf) {
    (some(_), true) => :leaf
    (some(_), false) => :inner
    (none, true) => :only_node
    (none, false) => :root
  }

  weight = if above is some(link) and link < graph.links.size {
    graph.links[link].weight
  } else {
    stem
  }

  captions.caption(name_at(graph, node), weight, role).bytes
}

// Returns whether the graph can be drawn from this root, and every way to draw it comes to this
// text once it's put in the standard order.
pub spec fn is_standard_text(text: Str, graph: Graph, root: Size, stem: Weight) -> Bool {
  (any drawing: Drawing { drawing.is_of(graph, root) }) and every drawing: Drawing {
    if drawing.is_of(graph, root) {
      text == spelled(standard(drawing.shape(graph, stem))) + [';']
    }
  }
}

// Returns whether the text is the standard one of a drawing, but with the score beside its root
// written once. The children are in the order that they'd have without that.
pub spec fn has_score_once(text: Str, graph: Graph, root: Size, stem: Weight) -> Bool {
  any drawing: Drawing {
    drawing.is_of(graph, root) and drawing.is_scored_once(text, graph, stem)
  }
}

pub spec fn Drawing.is_scored_once(self, text: Str, graph: Graph, stem: Weight) -> Bool {
  opaque

  whole = standard(@shape(graph, stem))
  if @children is [a, b] and are_one_score(a.weight(graph, stem), b.weight(graph, stem)) {
    has_score_on_first(text, whole, a, b, graph, stem)
      or has_score_on_first(text, whole, b, a, graph, stem)
  } else {
    text == spelled(whole) + [';']
  }
}

pub spec fn are_one_score(a: Weight, b: Weight) -> Bool {
  a.support == "" or b.support == "" or a.support == b.support
}

// Returns whether these are the children of `whole`, in this order, and the text is that of `whole`
// with their score on the first and none on the second.
pub spec fn has_score_on_first(
  text: Str,
  whole: Shape,
  first: Drawing,
  second: Drawing,
  graph: Graph,
  stem: Weight,
) -> Bool {
  (left, right) = (standard(first.shape(graph, stem)), standard(second.shape(graph, stem)))
  own = first.weight(graph, stem).support
  score = if own != "" { own } else { second.weight(graph, stem).support }
  children = [
    Shape { ..left, caption: first.caption_with(score, graph, stem) },
    Shape { ..right, caption: second.caption_with("", graph, stem) },
  ]

  identical(whole.children, [left, right]) and text == spelled(Shape { ..whole, children }) + [';']
}

pub spec fn Drawing.weight(self, graph: Graph, stem: Weight) -> Weight {
  if @above is some(link) and link < graph.links.size { graph.links[link].weight } else { stem }
}

// Returns a child's caption with its own name and length, but with this score.
pub spec fn Drawing.caption_with(self, support: Str, graph: Graph, stem: Weight) -> [u8] {
  role: Role = if @children.size == 0 { :leaf } else { :inner }
  captions.caption(name_at(graph, @node), Weight { ..@weight(graph, stem), support }, role).bytes
}
