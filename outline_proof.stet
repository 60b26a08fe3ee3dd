// The lemmas behind the claims in rows.stet and outline.stet.

part of spines

// Whether the search and the rules say the same of these bounds, when sizes stop at `largest`.
spec fn agrees_up_to<S: Ordered + Copy + Owned>(
  keys: [List<S>],
  problem: cuts.Problem,
  bounds: [Size],
  tolerance: Percent,
  largest: Int,
) -> Bool {
  is_solution = cuts.is_solution(problem, bounds)
  is_solution
      == (is_allowed(keys, bounds, problem.count, tolerance) and stay_within(bounds, largest))
    and (not is_solution or cuts.total_cost(problem, bounds) == total_length(keys, bounds))
}

proof fn same_problem_up_to<S: Ordered + Copy + Owned>(
  keys: [List<S>],
  problem: cuts.Problem,
  bounds: [Size],
  tolerance: Percent,
  largest: Int,
) {
  require are_costs(keys, problem.costs)
  require every size in 0..keys.size + 1 {
    (problem.sizes.min <= size <= problem.sizes.max)
      == (sizes.is_within(size, keys.size, problem.count, tolerance) and size <= largest)
  }

  claim agrees_up_to(keys, problem, bounds, tolerance, largest)

  if cuts.is_solution(problem, bounds) { same_costs(keys, problem, bounds, problem.count) }
}
