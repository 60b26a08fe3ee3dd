// Rules out the cuts that no cheapest solution has, in time that doesn't grow with the number of
// ranges. This is a Lagrangian relaxation.
//
// If any number of ranges will do, one pass finds the cheapest way to each position. Giving every
// range a rebate changes how many that way has, but not which ways with the right number are the
// cheapest. So for any rebate, a pass from each end gives a floor under the cost of all solutions,
// and one for those with each cut. Only speed depends on choosing the rebate well.

part shortlist_proof

import ./problems { Problem }
import ./sizes { Sizes }
import ./starts { Start, Starts }

// `costs` are the problem's, but are none at each cut that takes a solution's cost over `floor`.
pub data Shortlist { costs: List<Size?>, floor: i128 }

// The least that ranges up to each position can cost after their rebates, and how many ranges that
// takes up to the last. Of equally cheap ways, it counts the one with the most.
type Pass { totals: List<Int?>, count: Int }

// Returns none if no ranges reach the end, or if a total doesn't fit an Int.
pub fn shortlist_for(problem: Problem) -> Shortlist? {
  claim never panics
  claim terminates
  claim if result is some(list) { is_shortlist(problem, list) }

  (costs, sizes, end) = (problem.costs, problem.sizes, problem.costs.size - 1)
  rebate = try find_rebate(problem)
  forward = (try pass(costs, sizes, rebate)).totals
  backward = (try pass(costs.reversed(), sizes, rebate)).totals
  least = i128(try forward[end])
  last_cost = try costs[end]
  kept = List.filled_by(costs.size, at => {
    // Both passes pay for this cut, and neither does for the end of the list.
    cost = try costs[at]
    through = i128(try forward[at]) + (try backward[end - at]) - cost + last_cost
    if through <= least { some(cost) } else { none }
  })

  floor = least + i128(rebate) * problem.count
  prove every bounds: List<Size> {
    if problems.is_solution(problem, bounds) and problems.rank(problem, bounds).0 <= floor {
      every i in 1..bounds.size { kept[bounds[i]] is not none }
    }
  } by {
    prove every i in 1..bounds.size { kept[bounds[i]] is not none } by {
      floor_before(problem, rebate, forward, bounds, i)
      floor_after(problem, rebate, backward, bounds, i)
    }
  }

  Shortlist { costs: kept, floor }
}

// This stands for no limit. It's more than any cut costs, since a Size stops at 2^56, and yet two
// rebates still add up in an Int. If a problem did need more, only its speed would suffer.
const rebate_limit = 1 << 60

// The rebate at which some cheapest way has the problem's number of ranges. The more it is, the
// more ranges there are. It's usually about one cut's cost, so the search starts small.
fn find_rebate(problem: Problem) -> Int? {
  claim never panics
  claim terminates

  var too_low = -rebate_limit, enough = rebate_limit, rebate = 1
  while too_low < rebate < enough {
    decreases enough - too_low

    count = (try pass(problem.costs, problem.sizes, rebate)).count
    if count == problem.count { return rebate }
    if count < problem.count { too_low = rebate } else { enough = rebate }

    // Halving down from the limit would take 60 passes, so it doubles until it overshoots.
    furthest = 2 * rebate.abs() + 1
    rebate = ((too_low + enough) / 2).clamp(-furthest, furthest)
  }

  enough
}

// Returns none if a total doesn't fit an Int.
fn pass(costs: [Size?], sizes: Sizes, rebate: Int) -> Pass? {
  require costs.size >= 1
  claim never panics
  claim terminates
  claim if result is some(found) {
    found.totals.size == costs.size and are_floors(costs, sizes, rebate, found.totals)
  }

  // The starts have no squares, so of equally cheap ones the nearest wins.
  var starts = Starts(sizes), begun: Size = 0
  var totals: List<Int?> = [0], counts: List<Int> = [0]
  starts.add(Start { at: 0, cost: 0 })
  for end in 1..costs.size {
    invariant totals.size == end and counts.size == end and every count in counts { count < end }
    invariant are_floors(costs, sizes, rebate, totals)
    invariant are_offered(totals, starts)

    if costs[end] is some(cost) and starts.best(end, edit begun) is some(start) {
      total = try Int.of(i128(start.cost) + cost - rebate)
      starts.add(Start { at: end, cost: total })
      totals.push(total)
      counts.push(counts[start.at] + 1)
    } else {
      totals.push(none)
      counts.push(0)
    }
  }

  Pass { totals, count: counts[costs.size - 1] }
}

// Whether it only leaves cuts out, and none that a solution within its floor has.
pub spec fn is_shortlist(problem: Problem, list: Shortlist) -> Bool {
  list.costs.size == problem.costs.size
    and (every at, cost in list.costs { cost is none or cost == problem.costs[at] })
    and every bounds: List<Size> {
      if problems.is_solution(problem, bounds) and problems.rank(problem, bounds).0 <= list.floor {
        every i in 1..bounds.size { list.costs[bounds[i]] is not none }
      }
    }
}
