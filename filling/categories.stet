// Picks donors for a column of labels. Labels have no order, so one regression can't predict them.
// Instead they're split in two, and a regression and a match choose a half for each gap. That half
// is then split again, until the donor that was matched is in a half with just one label.

import math
import random { Rng }
import ./matching
import ./predictors { Term }
import ./regression

// The donors that have one label.
pub type Group = List<Int>

// Some gaps, and the labels that they may still get.
type Choice { groups: List<Group>, gaps: List<Int> }

// Returns a donor for each gap. Both are numbered from 0, and `terms_for` returns the terms for
// some of the donors and some of the gaps.
pub fn pick_donors(
  groups: [Group],
  gap_count: Size,
  neighbors: Int,
  edit rng: Rng,
  terms_for: fn([Int], [Int]) -> List<Term>,
) -> List<Int> {
  claim result.size == gap_count

  var picks = List.filled(gap_count, 0)
  var pending: List<Choice> = [Choice { groups, gaps: List.filled_by(gap_count, gap => gap) }]
  while pending.pop() is some(choice) {
    donors = choice.groups.flatten()
    terms = terms_for(donors, choice.gaps)
    halves = split(choice.groups, terms)

    var target = List<F64>()
    for at, group in choice.groups { target.grow_by(group.size, halves[at]) }
    predictions = regression.predict(terms, target, choice.gaps.size, edit rng)
    matches = matching.pick_donors(predictions, neighbors, edit rng)
    for at, gap in choice.gaps { picks[gap] = donors[matches[at]] }

    for half in [0.0, 1.0] {
      var next = Choice { groups: [], gaps: [] }
      for at, group in choice.groups {
        if halves[at] == half { next.groups.push(group) }
      }

      for at, gap in choice.gaps {
        if target[matches[at]] == half { next.gaps.push(gap) }
      }

      if next.groups.size > 1 and not next.gaps.is_empty() { pending.push(next) }
    }
  }

  picks
}

// Returns each group's half, as 0 or 1. No line tells a middle label from those on both sides of
// it, so the groups are first lined up, along the direction in which one stands out the most.
fn split(groups: [Group], terms: [Term]) -> List<F64> {
  var centers = List<List<F64>>(), start = 0
  for group in groups {
    centers.push(
      terms.map(term => math.sum(term.donors[start..start + group.size]) / F64(group.size))
    )
    start += group.size
  }

  var order = List.filled_by(groups.size, at => at)
  standout = order.find_max_by(at => F64(groups[at].size) * math.dot(centers[at], centers[at]))
    else panic("a choice has at least one label")

  order.sort_by(at => math.dot(centers[at], centers[standout]))
  var halves = List.filled(groups.size, 0.0)
  for at in order[groups.size / 2..] { halves[at] = 1.0 }
  halves
}
