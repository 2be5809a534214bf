// Picks donors for a column of labels. Labels have no order, so one regression can't predict them.
// Instead they're split in two, and a regression and a match choose a side for each gap. That side
// is then split again, until the donor that was matched is on a side with just one label.

import math
import random { Rng }
import ../data/lists { indexes }
import ./matching
import ./regression
import ./terms { Term }

// The donors that have one label.
pub type Group = List<Size>

// Some gaps, and the labels that they may still get after `depth` splits.
type Choice { groups: List<Group>, gaps: List<Int>, depth: Int = 0 }

// The cleanest cut may take off just one label, and a regression for each of hundreds would be
// slow. So after this many splits, the remaining labels are cut in the middle.
const clean_cut_depth = 5

// Groups the donors, given a code for each one's label.
pub fn groups_of(codes: [Int]) -> List<Group> {
  indexes(codes.size).group_by(donor => codes[donor]).values()
}

// Returns a donor for each gap. Both are numbered from 0, and `terms_for` returns the terms for
// some of the donors and some of the gaps.
pub fn pick_donors(
  groups: [Group],
  gap_count: Size,
  neighbors: Int,
  edit rng: Rng,
  terms_for: fn([Int], [Int]) -> List<Term>,
) -> List<Int> {
  claim result.size == gap_count

  var picks = List.filled(gap_count, 0)
  var pending: List<Choice> = [Choice { groups, gaps: indexes(gap_count) }]
  while pending.pop() is some(choice) {
    donors = choice.groups.flatten()
    terms = terms_for(donors, choice.gaps)
    sides = split(choice.groups, terms, choice.depth)

    var target = List<F64>()
    for at, group in choice.groups { target.grow_by(group.size, sides[at]) }
    predictions = regression.predict(terms, target, choice.gaps.size, edit rng)
    matches = matching.pick_donors(predictions, neighbors, edit rng)
    for at, gap in choice.gaps { picks[gap] = donors[matches[at]] }

    for side in [0.0, 1.0] {
      var next = Choice { groups: [], gaps: [], depth: choice.depth + 1 }
      for at, group in choice.groups {
        if sides[at] == side { next.groups.push(group) }
      }

      for at, gap in choice.gaps {
        if target[matches[at]] == side { next.gaps.push(gap) }
      }

      if next.groups.size > 1 and not next.gaps.is_empty() { pending.push(next) }
    }
  }

  picks
}

// Returns each donor's side of the first split, given the terms for all of them.
pub fn first_sides(groups: [Group], terms: [Term]) -> List<F64> {
  donors = groups.flatten()
  grouped = terms.map(term => Term { donors: donors.map(i => term.donors[i]), gaps: [] })
  var found = List.filled(donors.size, 0.0)
  for at, side in split(groups, grouped, 0) {
    for donor in groups[at] { found[donor] = side }
  }

  found
}

// Returns each group's side, as 0 or 1. No line tells a middle label from those on both sides of
// it, so the groups are first lined up, along the direction in which one stands out the most.
fn split(groups: [Group], terms: [Term], depth: Int) -> List<F64> {
  var centers = List<List<F64>>(), start = 0
  for group in groups {
    centers.push(
      terms.map(term => math.sum(term.donors[start..start + group.size]) / F64(group.size))
    )
    start += group.size
  }

  var order = indexes(groups.size)
  standout = order.find_max_by(at => F64(groups[at].size) * math.dot(centers[at], centers[at]))
    else panic("a choice has at least one label")

  positions = centers.map(center => math.dot(center, centers[standout]))
  order.sort_by(at => positions[at])
  cut = if depth < clean_cut_depth {
    cleanest_cut(order.map(at => positions[at]), order.map(at => F64(groups[at].size)))
  } else {
    groups.size / 2
  }

  var sides = List.filled(groups.size, 0.0)
  for at in order[cut..] { sides[at] = 1.0 }
  sides
}

// Returns how many of the lined-up groups go on the first side. The cut explains as much of their
// spread as it can, since a label that's lumped with unlike ones loses gaps to the other side.
fn cleanest_cut(positions: [F64], sizes: [F64]) -> Int {
  total = sizes.sum()
  var best = sizes.size / 2, best_spread = 0.0
  var size = 0.0, moment = 0.0
  for cut in 1..sizes.size {
    // Terms are centered, so the other side's moment is the opposite of this one.
    size += sizes[cut - 1]
    moment += sizes[cut - 1] * positions[cut - 1]
    spread = moment * moment / (size * (total - size))
    if spread > best_spread {
      best = cut
      best_spread = spread
    }
  }

  best
}
