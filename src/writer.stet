// Writes a tree with its children in the standard order. Like the parser, it doesn't recurse.

import ./captions { Role }
import ./graph { Graph, Place, Span, Weight }

// `first_name` is the least of its leaves' names, and `children` are positions in the same list.
data Subtree { caption: Text, first_name: Str, children: Span }

// `stem` is written above the root.
pub fn write(graph: Graph, root: Size, stem: Weight) -> Text {
  var subtrees = graph.hang_from(root).map(place => {
    name = graph.names[place.node]
    caption = match place.link {
      some(link) => captions.caption(name, graph.links[link].weight, role_of(place))
      none => captions.caption(name, stem, role_of(place))
    }

    Subtree { caption, first_name: name, children: place.children }
  })

  sort_children(edit subtrees)
  print(subtrees)
}

table role(is_root: Bool, is_leaf: Bool) -> Role {
  false | true  => :leaf
  false | false => :inner
  true  | false => :root
  true  | true  => :only_node
}

fn role_of(place: Place) -> Role { role(place.link is none, place.children.count() == 0) }

// This goes from the leaves up, since subtrees can only be compared once they're in order inside.
fn sort_children(edit subtrees: [Subtree]) {
  for at in reverse 0..subtrees.size {
    children = subtrees[at].children
    if children.count() == 0 { continue }

    var siblings = copy subtrees[children.start..children.end]
    siblings.sort_with((a, b) => comes_before(subtrees, a, b))
    subtrees[at].first_name = siblings[0].first_name
    for index, sibling in take siblings { subtrees[children.start + index] = sibling }
  }
}

// Names decide the order unless they're repeated or missing. Then the first difference does, so two
// subtrees only tie if their text is the same.
fn comes_before(subtrees: [Subtree], a: Subtree, b: Subtree) -> Bool {
  var pending = List<(Size, Size)>()
  if compare_tops(a, b, edit pending) is some(is_before) { return is_before }
  while pending.pop() is some((left, right)) {
    if compare_tops(subtrees[left], subtrees[right], edit pending) is some(is_before) {
      return is_before
    }
  }

  false
}

// Returns whether `a` comes first. If their top nodes are alike, it returns none, and adds the
// pairs of their children to `pending`.
fn compare_tops(a: Subtree, b: Subtree, edit pending: List<(Size, Size)>) -> Bool? {
  if a.first_name != b.first_name { return a.first_name < b.first_name }
  if a.children.count() != b.children.count() { return a.children.count() < b.children.count() }
  if a.caption != b.caption { return a.caption < b.caption }

  for index in reverse 0..a.children.count() {
    pending.push((a.children.start + index, b.children.start + index))
  }

  none
}

// A subtree that's being printed, and how many of its children have been started.
data Visit { at: Size, started: Size = 0 }

fn print(subtrees: [Subtree]) -> Text {
  var text = "", path: List<Visit> = [Visit { at: 0 }]
  while path.pop() is some(visit) {
    subtree = subtrees[visit.at]
    if visit.started < subtree.children.count() {
      text.push(if visit.started == 0 { '(' } else { ',' })
      path.push(Visit { at: visit.at, started: visit.started + 1 })
      path.push(Visit { at: subtree.children.start + visit.started })
    } else {
      if visit.started > 0 { text.push(')') }
      text.add(subtree.caption)
    }
  }

  text.push(';')
  text
}
