// Follows a root's two children through the sort, to show that `score_once` gives each its own name
// and length again.

part of writer

// Returns whether the subtree that was at `start` is now at `end`, and in order inside.
spec fn has_moved(given: [Subtree], now: [Subtree], start: Int, end: Int) -> Bool {
  0 <= start < given.size
    and 0 <= end < now.size
    and now[end].link == given[start].link
    and now[end].children == given[start].children
    and identical(shape_of(now, now[end]), shapes.standard(shape_of(given, given[start])))
}

spec fn keeps_top_pair(given: [Subtree], now: [Subtree]) -> Bool {
  if given.size == 0 or given[0].children.count() != 2 { return true }
  (has_moved(given, now, 1, 1) and has_moved(given, now, 2, 2))
    or (has_moved(given, now, 2, 1) and has_moved(given, now, 1, 2))
}

proof fn top_pair_is_kept(given: [Subtree], before: [Subtree], after: [Subtree], pair: [Subtree]) {
  require is_sorted_from(given, before, 1), given[0].children.count() == 2
  require pair.size == 2, is_permutation(pair, before[1..3]), agree_from(before, after, 3)
  require identical(after[1], pair[0]), identical(after[2], pair[1])
  claim keeps_top_pair(given, after)

  shape_stays(before, after, before[1])
  shape_stays(before, after, before[2])
}

spec fn differ_in_two_captions(before: [Subtree], after: [Subtree]) -> Bool {
  before.size >= 3
    and agree_from(before, after, 3)
    and identical(after[0], before[0])
    and identical(after[1], Subtree { ..before[1], caption: after[1].caption })
    and identical(after[2], Subtree { ..before[2], caption: after[2].caption })
}

// What `score_once` does.
spec fn is_rescored(before: [Subtree], after: [Subtree], graph: Graph, root: Size) -> Bool {
  if before.size < 3 or before[0].children.count() != 2 { return identical(after, before) }
  (some(first), some(second)) = (before[1].link, before[2].link) else return false
  if max(first, second) >= graph.links.size { return false }
  (left, right) = (graph.links[first], graph.links[second])
  if not drawings.are_one_score(left.weight, right.weight) { return identical(after, before) }

  score = if left.weight.support != "" { left.weight.support } else { right.weight.support }
  differ_in_two_captions(before, after)
    and has_support(after[1], left, score, graph, root)
    and has_support(after[2], right, "", graph, root)
}

spec fn has_support(child: Subtree, link: Link, support: Str, graph: Graph, root: Size) -> Bool {
  name = graph.names.get(link.other_end(root)) else return false
  kind = role(false, child.children.count() == 0)
  child.caption == captions.caption(name, Weight { ..link.weight, support }, kind)
}

proof fn only_captions_change(before: [Subtree], after: [Subtree]) {
  require differ_in_two_captions(before, after), is_sound(before, before[0])
  require before[0].children == Span { start: 1, end: 3 }

  spec children = [
    Shape { ..shape_of(before, before[1]), caption: after[1].caption.bytes },
    Shape { ..shape_of(before, before[2]), caption: after[2].caption.bytes },
  ]

  claim is_sound(after, after[0])
  claim identical(shape_of(after, after[0]), Shape { ..shape_of(before, before[0]), children })

  prove every at in 1..3 {
    is_sound(after, after[at]) and identical(shape_of(after, after[at]), children[at - 1])
  } by {
    shape_stays(before, after, before[at])
  }
}

proof fn list_is_scored_once(
  text: Str,
  given: [Subtree],
  sorted: [Subtree],
  scored: [Subtree],
  places: [Place],
  graph: Graph,
  root: Size,
  stem: Weight,
) {
  require is_hung(graph.links, root, places), graph.has_no_loop()
  require is_in_levels(given), are_captioned(given, places, graph, stem)
  require every at, place in places { given[at].link == place.link }
  require is_done(given, sorted, 0), keeps_top_pair(given, sorted)
  require is_rescored(sorted, scored, graph, root)
  require text == spelled(shape_of(scored, scored[0])) + [';']
  claim drawing_at(places, 0).is_scored_once(text, graph, stem)

  list_has_its_shape(given, places, graph, stem, 0)
  drawings_below_are(places, 0, 1, places[0].children.end)
  if places[0].children.count() != 2 { return }

  (a, b) = (drawing_at(places, 1), drawing_at(places, 2))
  prove identical(drawing_at(places, 0).children, [a, b])
  if not drawings.are_one_score(a.weight(graph, stem), b.weight(graph, stem)) {
    prove identical(scored, sorted)
    return
  }

  prove every at in 1..3 {
    identical(shape_of(given, given[at]), drawing_at(places, at).shape(graph, stem))
      and drawing_at(places, at).children.size == given[at].children.count()
  } by {
    list_has_its_shape(given, places, graph, stem, at)
    drawings_below_are(places, at, places[at].children.start, places[at].children.end)
  }

  children_of(sorted, sorted[0])
  only_captions_change(sorted, scored)
  whole = shape_of(sorted, sorted[0])
  if has_moved(given, sorted, 1, 1) and has_moved(given, sorted, 2, 2) {
    prove drawings.has_score_on_first(text, whole, a, b, graph, stem)
  } else {
    prove drawings.has_score_on_first(text, whole, b, a, graph, stem)
  }
}
