// Writes a tree with its children in the standard order. Like the parser, it doesn't recurse.

part proofs/hanging, proofs/sorting, proofs/scoring, proofs/printing

import ./captions { Role }
import ./drawings { Drawing }
import ./graph { Graph, Link, Place, Span, Weight, is_hung }
import ./shapes { Shape, is_before, node_count, precedes, spelled }

// A root's two children are on one branch of the unrooted tree. With `once`, that branch's score is
// only written on the first of them.
pub type RootScore = as_is | once

// `first_name` is the least of its leaves' names, `children` are positions in the same list, and
// `link` is the one above it.
data Subtree { caption: Text, first_name: Str, children: Span, link: Size? }

// `stem` is written above the root.
pub fn write(graph: Graph, root: Size, stem: Weight, root_score: RootScore) -> Text {
  claim if graph.has_no_loop() and root_score is :as_is {
    drawings.is_standard_text(result, graph, root, stem)
  }

  claim if graph.has_no_loop() and root_score is :once {
    drawings.has_score_once(result, graph, root, stem)
  }

  var subtrees = graph.hang_from(root).map(place => {
    name = graph.names[place.node]
    caption = match place.link {
      some(link) => captions.caption(name, graph.links[link].weight, role_of(place))
      none => captions.caption(name, stem, role_of(place))
    }

    Subtree { caption, first_name: name, children: place.children, link: place.link }
  })

  spec places = graph.hang_from(root)
  proof list_has_its_shape(subtrees, places, graph, stem, 0)
  spec given = subtrees
  sort_children(edit subtrees)
  spec sorted = subtrees

  // Scores can decide the order, so this has to come after the sort.
  if root_score is :once { score_once(edit subtrees, graph, root) }
  text = print(subtrees)
  proof if graph.has_no_loop() {
    places_are_a_drawing(graph, root, places, 0)
    if root_score is :once {
      list_is_scored_once(text, given, sorted, subtrees, places, graph, root, stem)
    } else {
      drawings.one_drawing_will_do(text, drawing_at(places, 0), graph, root, stem)
    }
  }

  text
}

table role(is_root: Bool, is_leaf: Bool) -> Role {
  false | true  => :leaf
  false | false => :inner
  true  | false => :root
  true  | true  => :only_node
}

fn role_of(place: Place) -> Role { role(place.link is none, place.children.count() == 0) }

// If the root has two children, this leaves their score on the first alone. Two different scores
// both stay, since one would be lost.
fn score_once(edit subtrees: [Subtree], graph: Graph, root: Size) {
  proved require subtrees.size > 0 and subtrees[0].children.start == 1
  proved require is_sound(subtrees, subtrees[0])
  claim is_rescored(old subtrees, subtrees, graph, root)
  claim is_sound(subtrees, subtrees[0])

  spec before = subtrees
  if subtrees[0].children.count() != 2 { return }
  (first, second) = (subtrees[1].link_in(graph), subtrees[2].link_in(graph))
  support = first.weight.support_shared_with(second.weight) else return
  subtrees[1].set_support(support, graph, root)
  subtrees[2].set_support("", graph, root)
  proof only_captions_change(before, subtrees)
}

fn Subtree.link_in(self, graph: Graph) -> read Link {
  from graph

  graph.links[@link else panic("only the root has no link above it")]
}

fn Subtree.set_support(edit self, support: Str, graph: Graph, parent: Size) {
  link = @link_in(graph)
  name = graph.names[link.other_end(parent)]
  weight = Weight { ..link.weight, support }
  @caption = captions.caption(name, weight, role(false, @children.count() == 0))
}

// This goes from the leaves up, since subtrees can only be compared once they're in order inside.
fn sort_children(edit subtrees: [Subtree]) {
  proved require is_in_levels(subtrees)

  spec given = old subtrees

  claim is_done(given, subtrees, 0)
  claim keeps_top_pair(given, subtrees)

  for at in reverse 0..subtrees.size {
    invariant is_sorted_from(given, subtrees, at)
    invariant if at == 0 { keeps_top_pair(given, subtrees) }

    children = subtrees[at].children
    if children.count() == 0 { continue }

    spec before = subtrees
    var siblings = List.filled_by(children.count(), index => {
      Sibling { at: children.start + index, subtree: subtrees[children.start + index] }
    })

    prove identical(
      siblings.map(sibling => sibling.subtree),
      subtrees[children.start..children.end],
    )
    Fork { subtrees, span: children }.sort(edit siblings)
    spec sorted = siblings.map(sibling => sibling.subtree)
    subtrees[at].first_name = siblings[0].subtree.first_name
    for index, sibling in take siblings { subtrees[children.start + index] = take sibling.subtree }

    proof fork_is_done(given, before, subtrees, at, sorted)
    proof if at == 0 and children.count() == 2 { top_pair_is_kept(given, before, subtrees, sorted) }
  }
}

// One node's children. The claim is on a type because a sort's comparison can't have a
// `proved require`.
type Fork { subtrees: [Subtree], span: Span }
  claim @span.start <= @span.end <= @subtrees.size
    and every at in @span.start..@span.end { is_sound(@subtrees, @subtrees[at]) }

// A copy of the subtree at `at`. Sorting just the positions is much slower for a very wide fork.
data Sibling { at: Size, subtree: Subtree }

fn Fork.sort(self, edit siblings: [Sibling]) {
  proved require are_copies(siblings, @subtrees, @span)
  claim is_permutation(
    siblings.map(sibling => sibling.subtree),
    (old siblings).map(sibling => sibling.subtree),
  )
  claim are_in_order(@subtrees, siblings.map(sibling => sibling.subtree))

  // The sort only promises an order if its comparison is known to return, and to be consistent.
  proof can_be_sorted(@subtrees, siblings)
  prove every a in siblings {
    every b in siblings { @sorts_before(a, b) returns _ }
  }

  prove is_strict_weak_order(siblings, (a, b) => @sorts_before(a, b))
  siblings.sort_with((a, b) => @sorts_before(a, b))
  prove are_copies(siblings, @subtrees, @span)
  prove every a in siblings {
    every b in siblings { @sorts_before(a, b) returns _ }
  }

  prove siblings.sorted((a, b) => @sorts_before(a, b))
  proof permutation_map(siblings, old siblings, sibling => sibling.subtree)
}

// The names nearly always decide, and reading them from the copies saves a cache miss.
fn Fork.sorts_before(self, a: Sibling, b: Sibling) -> Bool {
  (left, right) = (a.subtree.first_name, b.subtree.first_name)
  if left != right { left < right } else { @comes_before(a.at, b.at) }
}

// Names decide the order unless they're repeated or missing. Then the first difference does, so two
// subtrees only tie if their text is the same.
fn Fork.comes_before(self, a: Size, b: Size) -> Bool {
  require @span.start <= a < @span.end, @span.start <= b < @span.end
  claim result == is_before_at(@subtrees, a, b)
  claim never panics
  claim terminates

  var pending = List<(Size, Size)>()
  if compare_tops(@subtrees[a], @subtrees[b], edit pending) is some(is_first) { return is_first }
  while pending.pop() is some((left, right)) {
    invariant are_sound(@subtrees, pending)
    invariant precedes(waiting(@subtrees, pending, true), waiting(@subtrees, pending, false))
      == is_before_at(@subtrees, a, b)
    decreases node_count(waiting(@subtrees, pending, true))

    if compare_tops(@subtrees[left], @subtrees[right], edit pending) is some(is_first) {
      return is_first
    }
  }

  false
}

// Returns whether `a` comes first. If their top nodes are alike, it returns none, and adds the
// pairs of their children to `pending`.
fn compare_tops(a: Subtree, b: Subtree, edit pending: List<(Size, Size)>) -> Bool? {
  // A list has room for 2^48 items.
  proved require pending.size <= a.children.start <= a.children.end <= 1 << 48
  proved require b.children.count() >= 0
  claim is_comparison(a, b, old pending, pending, result)

  if a.first_name != b.first_name { return a.first_name < b.first_name }
  if a.children.count() != b.children.count() { return a.children.count() < b.children.count() }
  if a.caption != b.caption { return a.caption < b.caption }

  for index in reverse 0..a.children.count() {
    pending.push((a.children.start + index, b.children.start + index))
  }

  none
}

// A subtree that's being printed, and how many of its children have been started.
data Visit { at: Size, started: Size = 0 }

fn print(subtrees: [Subtree]) -> Text {
  proved require subtrees.size > 0 and is_sound(subtrees, subtrees[0])
  claim result == spelled(shape_of(subtrees, subtrees[0])) + [';']

  var text = "", path: List<Visit> = [Visit { at: 0 }]
  while path.pop() is some(visit) {
    invariant is_path(subtrees, path)
    invariant text.bytes + unprinted(subtrees, path) == spelled(shape_of(subtrees, subtrees[0]))

    subtree = subtrees[visit.at]
    proof children_of(subtrees, subtree)
    if visit.started < subtree.children.count() {
      proof next_child(shape_of(subtrees, subtree), visit.started)
      text.push(if visit.started == 0 { '(' } else { ',' })
      path.push(Visit { at: visit.at, started: visit.started + 1 })
      path.push(Visit { at: subtree.children.start + visit.started })
    } else {
      if visit.started > 0 { text.push(')') }
      text.add(subtree.caption)
    }
  }

  text.push(';')
  text
}
