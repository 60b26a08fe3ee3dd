// Chooses the cheapest places to cut a list, by dynamic programming.
//
// A position counts the items before it. Row n of the table has, for each position, the best score
// of n ranges that end there. Only a few rows are kept at a time and the others are worked out
// again, which takes about twice as long, and keeps memory from growing with the number of ranges.

import ./sizes { Count, Sizes }
import ./window

// `costs` has an entry for each position, from 0 to the number of items. It's what it costs to end
// a range there, or none if no range may.
pub data Problem { costs: List<Size?>, count: Count, sizes: Sizes } where costs.size >= 1

// Drift only breaks ties. It adds up how far each cut is from where equal ranges would put it.
type Score { cost: Int, drift: Int }
Score is Ordered

// The scores of `count` ranges that end at each position from `first` on.
type Row { count: Size, first: Int, scores: List<Score?> }

// A cell of the table that the search has to reach: `count` ranges that finish at `end`.
type Goal { count: Size, end: Size }

// Returns the position at which each range starts and then the one at which the last ends, or none
// if the problem has no solution.
pub fn cheapest_bounds(problem: Problem) -> List<Size>? {
  end = problem.costs.size - 1
  _ = try problem.costs[end]
  origin = Row { count: 0, first: 0, scores: [Score { cost: 0, drift: 0 }] }
  bounds_from(problem, origin, Goal { count: problem.count, end })
}

// The bounds of the best ranges from the row to the goal. It finds the later half first, which says
// where the earlier half has to end.
fn bounds_from(problem: Problem, row: Row, goal: Goal) -> List<Size>? {
  if goal.count == row.count + 1 {
    index = try row.best_indexes(problem.sizes, goal.end, 1)[0]
    return [row.first + index, goal.end]
  }

  middle = (row.count + goal.count) / 2
  later = try bounds_from(problem, advance(problem, row, middle, goal), goal)
  earlier = bounds_from(problem, row, Goal { count: middle, end: later[0] })
    else panic("a position that has a score can be reached")
  earlier + later[1..]
}

// Works out a later row, the one for `count` ranges.
fn advance(problem: Problem, row: Row, count: Size, goal: Goal) -> Row {
  var current = next_row(problem, row, goal)
  while current.count < count { current = next_row(problem, current, goal) }
  current
}

// Works out the next row, at just the positions that are in reach of both this row and the goal.
fn next_row(problem: Problem, row: Row, goal: Goal) -> Row {
  sizes = problem.sizes
  count = row.count + 1
  left = goal.count - count
  first = max(goal.end - left * sizes.max, row.first + sizes.min)
  last = min(goal.end - left * sizes.min, row.first + row.scores.size - 1 + sizes.max)

  var scores = List<Score?>()
  for i, best in row.best_indexes(sizes, first, max(last + 1 - first, 0)) {
    scores.push(
      if best is some(index) {
        extended(problem, row.scores[index], count, first + i)
      } else {
        none
      }
    )
  }

  Row { count, first, scores }
}

// Adds to a score the range that makes it `count` ranges, and ends at `end`.
fn extended(problem: Problem, before: Score?, count: Size, end: Size) -> Score? {
  Score { cost, drift } = try before
  off_center = (end * problem.count - count * (problem.costs.size - 1)).abs()
  Score { cost: cost + try problem.costs[end], drift: drift + off_center }
}

// For each of several neighboring ends, the index of the best score that's an allowed size before
// it.
fn Row.best_indexes(self, sizes: Sizes, first_end: Int, ends: Size) -> List<Size?> {
  window.least_indexes(@scores, first_end - sizes.max - @first, sizes.max - sizes.min + 1, ends)
}
