import random

// Tries every start, and takes the earliest of those that tie.
fn plain_best(added: [Start], sizes: Sizes, end: Size) -> Start? {
  in_reach = added.filter(start => sizes.min <= end - start.at <= sizes.max)
  index = try in_reach.find_min_by(
    start => (start.cost, start.squares + i128(end - start.at) * (end - start.at), start.drift)
  )
  in_reach[index]
}

test "each end gets its earliest best start, even if the squares don't fit an Int" (seed: u32) {
  var rng = random.new(seed)
  step = each(1, 1 << 40)
  smallest = 1 + rng.below(5)
  sizes = Sizes { min: smallest * step, max: (smallest + rng.below(20)) * step }
  var starts = Starts(sizes), added = List<Start>(), begun: Size = 0
  for n in 6..60 {
    at = n * step
    expect starts.best(at, edit begun) == plain_best(added, sizes, at)
    if rng.below(3) == 0 { continue }

    squares = i128(rng.below(36)) * step * step
    start = Start { at, cost: rng.below(2), squares, drift: rng.below(3) }
    starts.add(start)
    added.push(start)
  }
}
