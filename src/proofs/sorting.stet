// Reads the writer's flat list as shapes, to show that it's sorted into the standard order.

part of writer

// Returns whether each level of a subtree is further along the list than the one above.
spec fn is_sound(subtrees: [Subtree], top: Subtree) -> Bool {
  decreases max(subtrees.size - top.children.start, 0)

  Span { start, end } = top.children
  start <= end <= subtrees.size and every at in start..end {
    subtrees[at].children.start >= end and is_sound(subtrees, subtrees[at])
  }
}

spec fn shape_of(subtrees: [Subtree], top: Subtree) -> Shape {
  decreases (max(subtrees.size - top.children.start, 0), subtrees.size + 1)

  Shape {
    caption: top.caption.bytes,
    first_name: top.first_name.bytes,
    children: if is_sound(subtrees, top) {
      first_shapes(subtrees, top, top.children.count())
    } else {
      []
    },
  }
}

// Returns the shapes of the first `count` children.
spec fn first_shapes(subtrees: [Subtree], top: Subtree, count: Int) -> [Shape] {
  require is_sound(subtrees, top), 0 <= count <= top.children.count()
  decreases (max(subtrees.size - top.children.start, 0), count)

  if count == 0 { return [] }
  first_shapes(subtrees, top, count - 1)
    + [shape_of(subtrees, subtrees[top.children.start + count - 1])]
}

spec fn shapes_of(subtrees: [Subtree], row: [Subtree]) -> [Shape] {
  row.map(top => shape_of(subtrees, top))
}

proof fn first_shapes_are(subtrees: [Subtree], top: Subtree, count: Int) {
  require is_sound(subtrees, top), 0 <= count <= top.children.count()
  claim first_shapes(subtrees, top, count).size == count and every at in 0..count {
    identical(
      first_shapes(subtrees, top, count)[at],
      shape_of(subtrees, subtrees[top.children.start + at]),
    )
  }

  if count > 0 { first_shapes_are(subtrees, top, count - 1) }
}

proof fn children_of(subtrees: [Subtree], top: Subtree) {
  require is_sound(subtrees, top)
  claim identical(
    shape_of(subtrees, top).children,
    shapes_of(subtrees, subtrees[top.children.start..top.children.end]),
  )

  first_shapes_are(subtrees, top, top.children.count())
}

// Returns one side of the pairs that `comes_before` has yet to compare, with the next one first.
spec fn waiting(subtrees: [Subtree], pending: [(Size, Size)], is_left: Bool) -> [Shape] {
  (left, right) = pending.last() else return []
  top = subtrees.get(if is_left { left } else { right }) else return []
  [shape_of(subtrees, top)] + waiting(subtrees, pending[..pending.size - 1], is_left)
}

// The limit on `depth` shows that the stack is never longer than the list.
spec fn are_sound(subtrees: [Subtree], pending: [(Size, Size)]) -> Bool {
  every depth, pair in pending {
    max(pair.0, pair.1) < subtrees.size
      and is_sound(subtrees, subtrees[pair.0])
      and is_sound(subtrees, subtrees[pair.1])
      and depth < subtrees[pair.0].children.start
  }
}

// Returns whether `after` is `before` with `count` more pairs, which count down to `left` and
// `right`.
spec fn are_pushed(
  before: [(Size, Size)],
  after: [(Size, Size)],
  left: Int,
  right: Int,
  count: Int,
) -> Bool {
  count >= 0
    and after.size == before.size + count
    and after[..before.size] == before
    and every at in before.size..after.size {
      after[at].0 == left + after.size - 1 - at and after[at].1 == right + after.size - 1 - at
    }
}

proof fn pushed_pairs_wait(
  subtrees: [Subtree],
  before: [(Size, Size)],
  after: [(Size, Size)],
  left: Int,
  right: Int,
  count: Int,
) {
  require are_pushed(before, after, left, right, count)
  require 0 <= min(left, right), max(left, right) + count <= subtrees.size
  decreases count
  claim identical(
    waiting(subtrees, after, true),
    shapes_of(subtrees, subtrees[left..left + count]) + waiting(subtrees, before, true),
  )
  claim identical(
    waiting(subtrees, after, false),
    shapes_of(subtrees, subtrees[right..right + count]) + waiting(subtrees, before, false),
  )

  if count > 0 {
    pushed_pairs_wait(subtrees, before, after[..after.size - 1], left + 1, right + 1, count - 1)
  }
}

// What `compare_tops` does.
spec fn is_comparison(
  a: Subtree,
  b: Subtree,
  before: [(Size, Size)],
  after: [(Size, Size)],
  answer: Bool?,
) -> Bool {
  if a.first_name != b.first_name { return answer == (a.first_name < b.first_name) }
  if a.children.count() != b.children.count() {
    return answer == (a.children.count() < b.children.count())
  }

  if a.caption != b.caption { return answer == (a.caption < b.caption) }
  answer is none
    and are_pushed(before, after, a.children.start, b.children.start, a.children.count())
}

// One call of `compare_tops` is one step of `precedes`.
proof fn one_comparison(
  subtrees: [Subtree],
  a: Subtree,
  b: Subtree,
  before: [(Size, Size)],
  after: [(Size, Size)],
  answer: Bool?,
) {
  require is_sound(subtrees, a), is_sound(subtrees, b), are_sound(subtrees, before)
  require before.size <= a.children.start, is_comparison(a, b, before, after, answer)

  about is_sound(subtrees, a), is_comparison(a, b, before, after, answer)

  spec left = [shape_of(subtrees, a)] + waiting(subtrees, before, true)
  spec right = [shape_of(subtrees, b)] + waiting(subtrees, before, false)

  claim precedes(left, right)
    == (answer else precedes(waiting(subtrees, after, true), waiting(subtrees, after, false)))
  claim if answer is none {
    are_sound(subtrees, after) and node_count(waiting(subtrees, after, true)) < node_count(left)
  }

  children_of(subtrees, a)
  if answer is none {
    pushed_pairs_wait(
      subtrees,
      before,
      after,
      a.children.start,
      b.children.start,
      a.children.count(),
    )
  }
}

// Where the children of the subtree at `at` begin, before any have been sorted.
spec fn frontier(subtrees: [Subtree], at: Int) -> Int {
  if 0 < at <= subtrees.size { subtrees[at - 1].children.end } else { 1 }
}

spec fn is_in_levels(subtrees: [Subtree]) -> Bool {
  subtrees.size > 0 and every at, top in subtrees {
    at < top.children.start <= top.children.end <= subtrees.size
      and top.children.start == frontier(subtrees, at)
  }
}

proof fn children_are_further_on(subtrees: [Subtree], at: Int, later: Int) {
  require is_in_levels(subtrees), 0 <= at < later < subtrees.size
  claim subtrees[at].children.end <= subtrees[later].children.start

  if later > at + 1 { children_are_further_on(subtrees, at, later - 1) }
}

proof fn levels_are_sound(subtrees: [Subtree], at: Int) {
  require is_in_levels(subtrees), 0 <= at < subtrees.size
  decreases subtrees.size - at
  claim is_sound(subtrees, subtrees[at])

  Span { start, end } = subtrees[at].children
  prove every child in start..end {
    subtrees[child].children.start >= end and is_sound(subtrees, subtrees[child])
  } by {
    levels_are_sound(subtrees, child)
  }
}

spec fn agree_from(before: [Subtree], after: [Subtree], start: Int) -> Bool {
  before.size == after.size
    and every at in max(start, 0)..before.size { identical(after[at], before[at]) }
}

// A subtree doesn't depend on what comes before its children.
proof fn shape_stays(before: [Subtree], after: [Subtree], top: Subtree) {
  require is_sound(before, top), agree_from(before, after, top.children.start)
  decreases before.size - top.children.start
  claim is_sound(after, top) and identical(shape_of(after, top), shape_of(before, top))

  prove every at in top.children.start..top.children.end {
    is_sound(after, before[at])
      and identical(shape_of(after, before[at]), shape_of(before, before[at]))
  } by {
    shape_stays(before, after, before[at])
  }

  children_of(before, top)
}

// Returns whether the subtree at `at` is in order inside, and hasn't been moved.
spec fn is_done(given: [Subtree], now: [Subtree], at: Int) -> Bool {
  0 <= at < min(given.size, now.size)
    and now[at].children == given[at].children
    and now[at].link == given[at].link
    and is_sound(now, now[at])
    and identical(shape_of(now, now[at]), shapes.standard(shape_of(given, given[at])))
}

spec fn is_sorted_from(given: [Subtree], now: [Subtree], at: Int) -> Bool {
  is_in_levels(given)
    and now.size == given.size
    and 0 <= at <= now.size
    and (every earlier in 0..at { identical(now[earlier], given[earlier]) })
    and every done in at..frontier(given, at) { is_done(given, now, done) }
}

spec fn is_before_at(subtrees: [Subtree], a: Size, b: Size) -> Bool {
  max(a, b) < subtrees.size
    and is_before(shape_of(subtrees, subtrees[a]), shape_of(subtrees, subtrees[b]))
}

spec fn are_copies(siblings: [Sibling], subtrees: [Subtree], span: Span) -> Bool {
  every sibling in siblings {
    span.start <= sibling.at < min(span.end, subtrees.size)
      and identical(sibling.subtree, subtrees[sibling.at])
  }
}

proof fn can_be_sorted(tops: [Subtree], siblings: [Sibling]) {
  require every sibling in siblings { sibling.at < tops.size }
  claim is_strict_weak_order(siblings, (a, b) => is_before_at(tops, a.at, b.at))

  prove every a in siblings {
    every b in siblings {
      every c in siblings {
        not (is_before_at(tops, a.at, b.at) and is_before_at(tops, b.at, a.at))
          and if is_before_at(tops, a.at, c.at) {
            is_before_at(tops, a.at, b.at) or is_before_at(tops, b.at, c.at)
          }
      }
    }
  } by {
    shapes.order_is_total(
      shape_of(tops, tops[a.at]),
      shape_of(tops, tops[b.at]),
      shape_of(tops, tops[c.at]),
    )
  }
}

spec fn are_in_order(subtrees: [Subtree], row: [Subtree]) -> Bool {
  every j in 0..row.size {
    every i in 0..j {
      not is_before(shape_of(subtrees, row[j]), shape_of(subtrees, row[i]))
    }
  }
}

proof fn fork_is_done(
  given: [Subtree],
  before: [Subtree],
  after: [Subtree],
  at: Int,
  siblings: [Subtree],
) {
  require is_sorted_from(given, before, at + 1), at >= 0

  spec start = given[at].children.start
  spec end = given[at].children.end

  require start < end, siblings.size == end - start, agree_from(before, after, end)
  require is_permutation(siblings, before[start..end]), are_in_order(before, siblings)
  require every child in start..end { identical(after[child], siblings[child - start]) }
  require every other in 0..start { other == at or identical(after[other], before[other]) }
  require identical(after[at], Subtree { ..before[at], first_name: siblings[0].first_name })

  claim is_sorted_from(given, after, at)

  prove every done in at + 1..end {
    before[done].children.start >= end
      and is_sound(after, before[done])
      and identical(shape_of(after, before[done]), shape_of(before, before[done]))
  } by {
    children_are_further_on(given, at, done)
    shape_stays(before, after, before[done])
  }

  prove every top in siblings {
    top.children.start >= end
      and is_sound(after, top)
      and identical(shape_of(after, top), shape_of(before, top))
  }

  levels_are_sound(given, at)
  children_of(given, given[at])

  unsorted = shapes_of(before, before[start..end])
  prove identical(
    unsorted,
    shape_of(given, given[at]).children.map(child => shapes.standard(child)),
  )
  shapes.only_one_order(shapes_of(before, siblings), unsorted)
  prove identical(shape_of(after, after[at]).children, shapes_of(before, siblings))
}
