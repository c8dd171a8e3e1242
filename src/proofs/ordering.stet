// Only equal subtrees tie, so a node's children have just one standard order.

part of shapes

spec fn opened(row: [Shape]) -> [Shape] {
  require row.size > 0
  claim node_count(result) < node_count(row)

  row[0].children + row[1..]
}

spec fn have_same_top(a: Shape, b: Shape) -> Bool {
  a.first_name == b.first_name and a.children.size == b.children.size and a.caption == b.caption
}

proof fn one_comes_first(a: [Shape], b: [Shape]) {
  require a.size == b.size
  decreases node_count(a)
  claim not (precedes(a, b) and precedes(b, a))
  claim precedes(a, b) or precedes(b, a) or identical(a, b)

  if a.size > 0 and have_same_top(a[0], b[0]) { one_comes_first(opened(a), opened(b)) }
}

proof fn order_is_transitive(a: [Shape], b: [Shape], c: [Shape]) {
  require a.size == b.size, b.size == c.size
  decreases node_count(a)
  claim if precedes(a, c) { precedes(a, b) or precedes(b, c) }

  if a.size > 0 and have_same_top(a[0], b[0]) and have_same_top(b[0], c[0]) {
    order_is_transitive(opened(a), opened(b), opened(c))
  }
}

pub proof fn order_is_total(a: Shape, b: Shape, c: Shape) {
  claim not (is_before(a, b) and is_before(b, a))
  claim is_before(a, b) or is_before(b, a) or identical(a, b)
  claim if is_before(a, c) { is_before(a, b) or is_before(b, c) }

  one_comes_first([a], [b])
  order_is_transitive([a], [b], [c])
}

proof fn inserting_keeps_order(shape: Shape, row: [Shape]) {
  require row.sorted(is_before)
  claim is_permutation(inserted(shape, row), [shape] + row)
  claim inserted(shape, row).sorted(is_before)

  if row.size == 0 { return }
  if is_before(row[0], shape) {
    inserting_keeps_order(shape, row[1..])
    order_is_total(shape, row[0], row[0])
    permutation_all(
      inserted(shape, row[1..]),
      [shape] + row[1..],
      later => not is_before(later, row[0]),
    )
  } else {
    prove every later in row { not is_before(later, shape) } by {
      order_is_total(later, row[0], shape)
    }
  }
}

pub proof fn ordering_loses_nothing(shapes: [Shape]) {
  claim is_permutation(in_order(shapes), shapes) and in_order(shapes).sorted(is_before)

  if shapes.size > 0 {
    ordering_loses_nothing(shapes[1..])
    inserting_keeps_order(shapes[0], in_order(shapes[1..]))
  }
}

pub proof fn only_one_order(sorted: [Shape], shapes: [Shape]) {
  require is_permutation(sorted, shapes), sorted.sorted(is_before)
  claim identical(sorted, in_order(shapes))

  ordering_loses_nothing(shapes)
  prove every at in 1..sorted.size {
    is_before(sorted[at - 1], sorted[at]) or identical(sorted[at - 1], sorted[at])
  } by {
    order_is_total(sorted[at - 1], sorted[at], sorted[at])
  }

  // With no ties between different subtrees, two sorted lists of the same ones are equal.
  permutation_sorted(in_order(shapes), sorted, is_before)
}
