// Chooses the cheapest places to cut a list, by dynamic programming.
//
// A position counts the items before it. Row n of the table has, for each position, the best score
// of n ranges that end there. Only a few rows are kept at a time and the others are worked out
// again, which takes about twice as long, and keeps memory from growing with the number of ranges.

import ./sizes { Count, Sizes }
import ./window

// `costs` has an entry for each position, from 0 to the number of items. It's what it costs to end
// a range there, or none if no range may.
pub data Problem { costs: List<Size?>, count: Count, sizes: Sizes } where costs.size >= 1

// Drift only breaks ties. It adds up how far each cut is from where equal ranges would put it.
type Score { cost: Int, drift: Int }
Score is Ordered

// The scores of `count` ranges that end at each position from `first` on.
type Row { count: Size, first: Int, scores: List<Score?> }

// Returns the position at which each range starts, or none if the problem has no solution.
pub fn cheapest_starts(problem: Problem) -> List<Size>? {
  end = problem.costs.size - 1
  _ = try problem.costs[end]
  origin = Row { count: 0, first: 0, scores: [Score { cost: 0, drift: 0 }] }
  starts_after(problem, origin, problem.count, end)
}

// Takes the best `count` ranges that finish at `end`, and returns the starts of those that come
// after the row's. It finds the later half first, which says where the earlier half has to end.
fn starts_after(problem: Problem, row: Row, count: Size, end: Size) -> List<Size>? {
  if count == row.count + 1 { return [try best_start(row, problem.sizes, end)] }

  middle = (row.count + count) / 2
  later = try starts_after(problem, advance(problem, row, middle, count, end), count, end)
  earlier = starts_after(problem, row, middle, later[0])
    else panic("a position that has a score can be reached")
  earlier + later
}

// The best of the row's positions from which one more range reaches `end`.
fn best_start(row: Row, sizes: Sizes, end: Size) -> Size? {
  row.first + try row.best_indexes(sizes, end, 1)[0]
}

// Works out the row for `middle` ranges, at just the positions from which `count` could still
// finish at `end`.
fn advance(problem: Problem, row: Row, middle: Size, count: Size, end: Size) -> Row {
  var current = copy row
  for done in row.count + 1..middle + 1 {
    left = count - done
    current =
      next_row(problem, current, end - left * problem.sizes.max, end - left * problem.sizes.min)
  }

  current
}

// Works out the row after this one, at the positions from low to high that it can reach.
fn next_row(problem: Problem, row: Row, low: Int, high: Int) -> Row {
  count = row.count + 1
  first = max(low, row.first + problem.sizes.min)
  last = min(high, row.first + row.scores.size - 1 + problem.sizes.max)
  even_end = count * (problem.costs.size - 1)

  var scores = List<Score?>()
  for i, best in row.best_indexes(problem.sizes, first, max(last + 1 - first, 0)) {
    end = first + i
    if best is some(index)
        and row.scores[index] is some(score)
        and problem.costs[end] is some(cost) {
      drift = (end * problem.count - even_end).abs()
      scores.push(Score { cost: score.cost + cost, drift: score.drift + drift })
    } else {
      scores.push(none)
    }
  }

  Row { count, first, scores }
}

// For each of several ends in a row, the index of the best score that's an allowed size before it.
fn Row.best_indexes(self, sizes: Sizes, first_end: Int, ends: Size) -> List<Size?> {
  window.least_indexes(@scores, first_end - sizes.max - @first, sizes.max - sizes.min + 1, ends)
}
