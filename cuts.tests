import random
import ./sizes { Count, Sizes }

fn problem_of(costs: [Size?], count: Count, min: Size, max: Size) -> Problem {
  Problem(costs, count, Sizes { min, max })
}

test "it passes over a cheap cut that would force a dear one" {
  costs: List<Size?> = [none, none, 1, 2, 9, 9, 2, none, 0]
  expect cheapest_bounds(problem_of(costs, 3, 2, 3)) == [0, 3, 6, 8]
}

test "of equally cheap cuts, it takes the most even" {
  expect cheapest_bounds(problem_of(List.filled(13, some(1)), 3, 1, 12)) == [0, 4, 8, 12]
}

test "there is no answer if the only cut of the right size is forbidden" {
  expect cheapest_bounds(problem_of([none, 1, none, 1, 0], 2, 2, 2)) is none
}

// The cost, the squared sizes and the drift.
type Score = (Int, Int, Int)

// The score of one range, if it's allowed and is the `number`th.
fn step(problem: Problem, number: Int, start: Int, end: Int) -> Score? {
  if not (problem.sizes.min <= end - start <= problem.sizes.max) { return none }
  drift = (end * problem.count - number * (problem.costs.size - 1)).abs()
  (try problem.costs[end], (end - start).pow(2), drift)
}

// Fills in the whole table, and tries every start for every end.
fn plain_best(problem: Problem) -> Score? {
  var layer = List.filled_by(problem.costs.size, at => if at == 0 { some((0, 0, 0)) } else { none })
  for number in 1..=problem.count {
    var next: List<Score?> = []
    for end in 0..layer.size {
      var options = List<Score>()
      for start in 0..end {
        if layer[start] is some(before) and step(problem, number, start, end) is some(added) {
          options.push((before.0 + added.0, before.1 + added.1, before.2 + added.2))
        }
      }

      next.push(options.min())
    }

    layer = next
  }

  layer[layer.size - 1]
}

fn score_of(problem: Problem, bounds: [Size]) -> Score {
  expect bounds.size == problem.count + 1
  expect bounds[0] == 0 and bounds[problem.count] == problem.costs.size - 1
  var cost = 0, squares = 0, drift = 0
  for i in 1..bounds.size {
    added = step(problem, i, bounds[i - 1], bounds[i]) else panic("this range isn't allowed")
    cost += added.0
    squares += added.1
    drift += added.2
  }

  (cost, squares, drift)
}

test "it scores as well as the whole table does" {
  var rng = random.new(1), solved = 0
  for _ in 0..400 {
    total = 1 + rng.below(60)
    count = 1 + rng.below(min(total, 14))
    costs = List.filled_by(total + 1, _ => Size.of(rng.below(6) - 1))
    smallest = 1 + rng.below(total / count)
    problem = problem_of(costs, count, smallest, total / count + rng.below(8))
    found = cheapest_bounds(problem)
    expect found.map(bounds => score_of(problem, bounds)) == plain_best(problem)
    if found is not none { solved += 1 }
  }

  expect 100 < solved < 350  // Both outcomes were tried.
}

// If the floor were lower the answer would still be right, but would take a whole search.
test "a shortlist has the best cuts, and its floor is their cost" (seed: u32) {
  var rng = random.new(seed)
  for _ in 0..20 {
    total = 1 + rng.below(200)
    count = 1 + rng.below(min(total, 40))
    dearest = 2 + rng.below(10.pow(rng.below(5)))
    costs = List.filled_by(total + 1, _ => Size.of(rng.below(dearest + 2) - 1))
    problem = problem_of(costs, count, 1 + rng.below(total / count), total / count + rng.below(20))
    bounds = search.try_every_stop(problem) else continue
    list = shortlist.shortlist_for(problem) else panic("a problem with a solution has a shortlist")
    expect list.floor == total_cost(problem, bounds)
    expect search.try_every_stop(Problem(list.costs, count, problem.sizes)) == bounds
  }
}

test "a large table gets the same answer with a shortlist as without" (seed: u32) {
  var rng = random.new(seed)
  costs = List.filled_by(400, _ => Size.of(rng.below(9) - 1)) + [some(Size(0))]
  problem = problem_of(costs, 170 + rng.below(60), 1, 12 + rng.below(50))
  expect is_worth_shortlisting(problem)
  expect cheapest_bounds(problem) == search.try_every_stop(problem)
}
