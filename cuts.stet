// Chooses the cheapest places to cut a list, and of those the most even. This picks the method: a
// large problem is narrowed to a shortlist before it's searched.

import ./feasibility
import ./problems { Problem, add_cost, is_answer, is_solution, rank, rank_up_to, total_cost }
import ./search
import ./shortlist

// Returns the position at which each range starts and then the one at which the last ends, or none
// if the problem has no solution.
pub fn cheapest_bounds(problem: Problem) -> List<Size>? {
  claim never panics except [add_cost, "deep recursion"]
  claim is_answer(problem, result)

  if is_worth_shortlisting(problem) and shortlist.shortlist_for(problem) is some(list) {
    narrowed = Problem(list.costs, problem.count, problem.sizes)
    prove every bounds: List<Size> {
      if is_solution(narrowed, bounds) { rank(narrowed, bounds) == rank(problem, bounds) }
    } by {
      same_rank(problem, narrowed, bounds, problem.count)
    }

    // The cuts that were left out cost more than the floor, so they can't match these.
    if search.try_every_stop(narrowed) is some(bounds)
        and total_cost(problem, bounds) <= list.floor {
      return bounds
    }
  }

  search.try_every_stop(problem)
}

// A shortlist takes several passes over the list, and they're wasted if it rules few cuts out, as
// when all cost the same. So it's only for a search that would take many times as long. The exact
// number is a matter of tuning, and no claim depends on it.
const passes_worth_shortlisting = 96

// Whether a whole search would be slow, and there's a solution for a shortlist to help find.
fn is_worth_shortlisting(problem: Problem) -> Bool {
  claim never panics

  // A cut can only move as far as the ranges on one side can shrink and those on the other can
  // grow. The middle cut is the freest, so its layer of the table spans the most positions.
  (total, count) = (problem.costs.size - 1, i128(problem.count))
  widest_layer = min(total - count * problem.sizes.min, count * problem.sizes.max - total)

  // With a layer for each range, a search is about `widest_layer * count / total` passes' work.
  widest_layer > passes_worth_shortlisting * total / problem.count
    and feasibility.can_divide(problem.costs, problem.count, problem.sizes)
}

// Leaving other cuts out doesn't change a solution's rank.
proof fn same_rank(problem: Problem, narrowed: Problem, bounds: [Size], count: Int) {
  require is_solution(narrowed, bounds), 0 <= count < bounds.size
  require narrowed.costs.size == problem.costs.size
  require every at, cost in narrowed.costs { cost is none or cost == problem.costs[at] }
  claim rank_up_to(narrowed, bounds, count) == rank_up_to(problem, bounds, count)

  if count > 0 { same_rank(problem, narrowed, bounds, count - 1) }
}
