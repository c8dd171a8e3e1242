// A node in the middle of a branch makes no difference to the species. Splitting a link adds such
// a node, and joining two removes one, so this is the proof of both.

part of divisions

// `fine` has a path through `middle`, over the links `first` and `second`, where `coarse` has the
// one link `first`.
pub spec data Subdivision {
  fine: List<Link>,
  coarse: List<Link>,
  middle: Int,
  first: Int,
  second: Int,
}

pub spec fn Subdivision.is_valid(self) -> Bool {
  0 <= @first < @second < @fine.size
    and @coarse.size == @fine.size - 1
    and identical(@coarse, @fine.with_item_at(@first, @coarse[@first]).without(@second))
    and @fine[@first].joins(@coarse[@first].a, @middle)
    and @fine[@second].joins(@middle, @coarse[@first].b)
    and (every link in @coarse { not link.has_end(@middle) })
    and is_made_of(@coarse[@first].weight, @fine[@first].weight, @fine[@second].weight)
}

pub spec fn is_made_of(whole: Weight, left: Weight, right: Weight) -> Bool {
  (whole.support == left.support or whole.support == right.support)
    and (left.support == "" or left.support == whole.support)
    and (right.support == "" or right.support == whole.support)
    and (whole.length is none) == (left.length is none or right.length is none)
    and every places: Size {
      if fits_in(whole.length, places)
          and fits_in(left.length, places)
          and fits_in(right.length, places) {
        units(whole.length, places) == units(left.length, places) + units(right.length, places)
      }
    }
}

// Returns the position in `coarse` of a link in `fine`.
spec fn Subdivision.merged(self, index: Int) -> Int {
  if index == @second { @first } else if index > @second { index - 1 } else { index }
}

// Returns the group with `nodes` moved to the side that `beside` is on.
spec fn moved(group: Group, nodes: [Int], beside: Int) -> Group {
  Group {
    nodes: if group.has(beside) {
      group.nodes + nodes
    } else {
      group.nodes.filter(node => not nodes.has(node))
    },
  }
}

proof fn moves_only_those(group: Group, nodes: [Int], beside: Int, node: Int) {
  about moved(group, nodes, beside).has(node)
  claim moved(group, nodes, beside).has(node)
    == group.has(if nodes.has(node) { beside } else { node })
}

proof fn count_crossings(change: Subdivision, group: Group) {
  require change.is_valid()
  claim group.crossings(change.fine) + Int(group.is_crossed_by(change.coarse[change.first]))
    == group.crossings(change.coarse)
      + Int(group.is_crossed_by(change.fine[change.first]))
      + Int(group.is_crossed_by(change.fine[change.second]))
}

// The middle node goes with one end, so that it's the wanted half that's cut.
proof fn fine_cut(change: Subdivision, index: Int, sides: Sides, group: Group) {
  require change.is_valid(), 0 <= index < change.fine.size, not sides.nodes().has(change.middle)
  require cuts_off(change.coarse, change.coarse[change.merged(index)], sides, group)
  claim divides(change.fine, change.fine[index], sides)

  whole = change.coarse[change.first]
  wider = moved(group, [change.middle], if index == change.first { whole.b } else { whole.a })
  count_same(change.coarse, link => wider.is_crossed_by(link), link => group.is_crossed_by(link))
  prove cuts_off(change.fine, change.fine[index], sides, wider)
}

proof fn divides_alike(change: Subdivision, index: Int, sides: Sides) {
  require change.is_valid(), 0 <= index < change.fine.size, not sides.nodes().has(change.middle)
  claim divides(change.fine, change.fine[index], sides)
    == divides(change.coarse, change.coarse[change.merged(index)], sides)

  Subdivision { fine, coarse, .. } = change
  merged = coarse[change.merged(index)]

  prove every group: Group {
    if cuts_off(coarse, merged, sides, group) { divides(fine, fine[index], sides) }
  } by {
    fine_cut(change, index, sides, group)
  }
}

spec fn Subdivision.divides_alike(self, sides: Sides) -> Bool {
  @is_valid() and every index, link in @fine {
    divides(@fine, link, sides) == divides(@coarse, @coarse[@merged(index)], sides)
  }
}

proof fn distance_stays(change: Subdivision, sides: Sides, places: Size) {
  require change.divides_alike(sides), fit_in(change.fine, places), fit_in(change.coarse, places)
  claim distance(change.fine, sides, places) == distance(change.coarse, sides, places)

  Subdivision { fine, coarse, first, second, .. } = change
  parts = fine.map(link => share(fine, link, sides, places))
  wholes = coarse.map(link => share(coarse, link, sides, places))
  prove wholes[first] == parts[first] + parts[second]
  prove wholes == parts.with_item_at(first, wholes[first]).without(second)
  prove wholes.sum() == parts.sum()
}

proof fn both_agree(change: Subdivision, sides: Sides) {
  require change.is_valid(), not sides.nodes().has(change.middle)
  claim agree_on(change.fine, change.coarse, sides), agree_on(change.coarse, change.fine, sides)

  Subdivision { fine, coarse, .. } = change
  prove every index, link in fine {
    divides(fine, link, sides) == divides(coarse, coarse[change.merged(index)], sides)
  } by {
    divides_alike(change, index, sides)
  }

  prove is_division(fine, sides) == is_division(coarse, sides)
  prove has_gap(fine, sides) == has_gap(coarse, sides)
  prove every score: Str {
    has_score(fine, sides, score) == has_score(coarse, sides, score)
  }

  prove every places: Size {
    if fit_in(fine, places) and fit_in(coarse, places) {
      distance(fine, sides, places) == distance(coarse, sides, places)
    }
  } by {
    distance_stays(change, sides, places)
  }
}

proof fn coarse_is_connected(change: Subdivision, group: Group) {
  require change.is_valid(), is_connected(change.fine), group.crossings(change.coarse) == 0
  claim every link in change.coarse {
    group.has(link.a) == group.has(change.coarse[change.first].a)
  }

  wider = moved(group, [change.middle], change.coarse[change.first].a)
  count_crossings(change, wider)
  prove wider.crossings(change.fine) == 0
}

proof fn fine_is_connected(change: Subdivision, group: Group) {
  require change.is_valid(), is_connected(change.coarse), group.crossings(change.fine) == 0
  claim every link in change.fine { group.has(link.a) == group.has(change.middle) }
}

pub proof fn subdividing_keeps_leaves(change: Subdivision) {
  require change.is_valid()
  claim keeps_leaves(change.fine, change.coarse), keeps_leaves(change.coarse, change.fine)
  claim every node: Size {
    degree(change.fine, node) == if node == change.middle { 2 } else { degree(change.coarse, node) }
  }

  Subdivision { fine, coarse, middle, first, .. } = change
  prove degree(coarse, middle) == 0
  prove every node: Size {
    degree(fine, node) == if node == middle { 2 } else { degree(coarse, node) }
  }

  prove every group: Group {
    if is_connected(fine) and group.crossings(coarse) == 0 {
      every link in coarse { group.has(link.a) == group.has(coarse[first].a) }
    }
  } by {
    coarse_is_connected(change, group)
  }

  prove every group: Group {
    if is_connected(coarse) and group.crossings(fine) == 0 {
      every link in fine { group.has(link.a) == group.has(middle) }
    }
  } by {
    fine_is_connected(change, group)
  }

  prove every sides: Sides {
    if not sides.nodes().has(middle) {
      agree_on(fine, coarse, sides) and agree_on(coarse, fine, sides)
    }
  } by {
    both_agree(change, sides)
  }
}
