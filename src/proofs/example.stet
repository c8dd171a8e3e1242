// A slip that made `divides` always false would leave every claim about rerooting true. So this
// works the definitions out for the tree "((A,B),C,D)", with any lengths and scores.

part of divisions

pub proof fn four_species(
  inner: Weight,
  a: Weight,
  b: Weight,
  c: Weight,
  d: Weight,
  places: Size,
  score: Str,
) {
  // The root is node 0, the other fork is node 1, and A to D are nodes 2 to 5.
  spec links = [
    Link { a: 0, b: 1, weight: inner },
    Link { a: 1, b: 2, weight: a },
    Link { a: 1, b: 3, weight: b },
    Link { a: 0, b: 4, weight: c },
    Link { a: 0, b: 5, weight: d },
  ]

  spec a_to_c = Sides { left: [2], right: [4] }
  spec ab_cd = Sides { left: [2, 3], right: [4, 5] }

  claim distance(links, a_to_c, places)
    == units(a.length, places) + units(inner.length, places) + units(c.length, places)

  claim has_gap(links, a_to_c) == (a.length is none or inner.length is none or c.length is none)
  claim has_score(links, ab_cd, score) == (score != "" and score == inner.support)
  claim is_division(links, ab_cd) and not is_division(links, Sides { left: [2, 4], right: [3, 5] })

  prove cuts_off(links, links[0], ab_cd, Group { nodes: [1, 2, 3] })
  prove cuts_off(links, links[0], a_to_c, Group { nodes: [1, 2, 3] })
  prove cuts_off(links, links[1], a_to_c, Group { nodes: [2] })
  prove cuts_off(links, links[3], a_to_c, Group { nodes: [0, 1, 2, 3, 5] })
  prove not divides(links, links[2], a_to_c) and not divides(links, links[4], a_to_c)
}
