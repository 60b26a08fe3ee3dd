// Keeps the positions at which a range could start, and finds the best one for each end.
//
// A longer range adds more to the squared sizes with each item. So once a later start has become
// better than an earlier one, it stays better, and the starts take turns at being the best.

part starts_proof

import ./sizes { Sizes, square }

// A position, and the totals of the ranges that lead up to it. The least cost is best, and then the
// least sum of squared sizes. Drift, which is the cuts' total distance from perfectly even ones,
// only breaks the ties that are left.
pub data Start { at: Size, cost: Int, squares: i128 = 0, drift: Int = 0 }

// A start is the best for the ends from `from` until the next turn.
type Turn { from: Int, start: Start }

pub type Starts { pub readonly sizes: Sizes, turns: List<Turn> = [] }
  claim are_turns(@turns, @sizes)

pub fn Starts.new(sizes: Sizes) -> Starts {
  claim result.sizes == sizes and result.kept().is_empty()

  Starts { sizes }
}

// Forgets every start, and makes room for `capacity` new ones.
pub fn Starts.reset(edit self, capacity: Size) {
  claim @sizes == old @sizes and @kept().is_empty()

  @turns.clear()
  @turns.reserve(capacity)
}

// Adds a start that's after the others, and forgets those that it leaves no turn.
pub inline fn Starts.add(edit self, new: Start) {
  proved require new.is_possible() and every start in @kept() { start.at < new.at }
  claim never panics
  claim terminates
  claim @sizes == old @sizes and @kept().has(new)
  claim every start in @kept() { start == new or (old self).kept().has(start) }
  claim every start in (old self).kept() {
    every end: Size {
      if start.reaches(@sizes, end) { @can_match(end, start.rank(end)) }
    }
  }

  claim every begun: Size {
    if (old self).have_begun(begun, new.at) { @have_begun(begun, new.at) }
  }

  var from = new.at + @sizes.min
  while @turns.last() is some(last) {
    invariant are_turns(@turns, @sizes) and (old @turns).starts_with(@turns)
    invariant every k in @turns.size..old @turns.size { (old @turns)[k].from > new.at }
    invariant every k in @turns.size..old @turns.size {
      every end: Size {
        start = (old @turns)[k].start
        if start.reaches(@sizes, end) {
          new.matches(@sizes, end, start.rank(end))
            or (@turns.last() is some(turn) and turn.start.matches(@sizes, end, start.rank(end)))
        }
      }
    }

    decreases @turns.size

    end = takeover(last.start, new, @sizes)
    if end > last.from {
      from = end
      break
    }

    _ = @turns.pop()
  }

  @turns.push(Turn { from, start: new })
}

// The best start for a range that finishes at `end`, or none if none is an allowed size before it.
// `begun` counts the turns that have begun. Start it at 0, and keep it for later ends.
pub inline fn Starts.best(self, end: Size, edit begun: Size) -> Start? {
  proved require @have_begun(begun, end)
  claim never panics
  claim terminates
  claim @have_begun(begun, end) and @is_best(end, result)

  while begun < @turns.size and @turns[begun].from <= end { begun += 1 }

  prove every k, turn in @turns {
    if turn.start.reaches(@sizes, end) {
      begun > 0 and @turns[begun - 1].start.matches(@sizes, end, turn.start.rank(end))
    }
  } by {
    turn_is_best(@turns, @sizes, end, begun, k)
  }

  if begun == 0 { return none }
  start = @turns[begun - 1].start
  if end - start.at <= @sizes.max { start } else { none }
}

// The first and last ends that any start reaches, or none if there are no starts.
pub fn Starts.reach(self) -> (Int, Int)? {
  claim never panics
  claim every start in @kept() {
    result is some((first, last))
      and first <= start.at + @sizes.min
      and start.at + @sizes.max <= last
  }

  ((try @turns.first()).start.at + @sizes.min, (try @turns.last()).start.at + @sizes.max)
}

// The first end in the later start's reach at which it's better, or the earlier one is too far.
inline fn takeover(earlier: Start, later: Start, sizes: Sizes) -> Int {
  proved require earlier.at < later.at and earlier.is_possible() and later.is_possible()
  claim never panics
  claim takes_over(earlier, later, sizes, result)

  (soonest, latest) = (later.at + sizes.min, earlier.at + sizes.max + 1)
  if later.cost < earlier.cost or latest <= soonest { return soonest }
  if later.cost > earlier.cost { return latest }

  // Starting later takes `apart * (2 * end - earlier.at - later.at)` off the range's squared size,
  // which has to be more than the later start is behind. If that start has less drift it wins a
  // tie, so drawing level is enough. In whole numbers, that's the same as being one less behind.
  apart = later.at - earlier.at
  behind = later.squares - earlier.squares - Int(later.drift < earlier.drift)

  // Skipping the division saves a fifth of a search's time.
  per_item = if apart == 1 { behind } else { behind.floor_div(apart) }
  prove every end: Size {
    (square(end - earlier.at) - square(end - later.at) > behind)
      == (2 * end - earlier.at - later.at > per_item)
  } by {
    squares_cross(end - earlier.at, end - later.at, behind, per_item)
  }

  // These tests are faster than clamping an i128.
  both = earlier.at + later.at
  if per_item < 2 * soonest - both { return soonest }
  if per_item >= 2 * latest - both { return latest }
  ((Int(per_item) + both) >> 1) + 1
}

// No ranges have more squares in all than a single one would.
pub spec fn Start.is_possible(self) -> Bool { 0 <= @squares <= square(@at) }

pub spec fn Start.reaches(self, sizes: Sizes, end: Int) -> Bool {
  sizes.min <= end - @at <= sizes.max
}

// The cost and the squared sizes, with a range from here to `end` that isn't yet paid for.
pub spec fn Start.rank(self, end: Int) -> (Int, Int) { (@cost, @squares + square(end - @at)) }

pub spec fn Start.matches(self, sizes: Sizes, end: Int, rank: (Int, Int)) -> Bool {
  @reaches(sizes, end) and @rank(end) <= rank
}

pub spec fn Starts.kept(self) -> [Start] { @turns.map(turn => turn.start) }

pub spec fn Starts.can_match(self, end: Int, rank: (Int, Int)) -> Bool {
  any start in @kept() { start.matches(@sizes, end, rank) }
}

pub spec fn Starts.is_best(self, end: Int, found: Start?) -> Bool {
  (if found is some(best) { @kept().has(best) and best.reaches(@sizes, end) })
    and every start in @kept() {
      if start.reaches(@sizes, end) { found is some(best) and best.rank(end) <= start.rank(end) }
    }
}

pub spec fn Starts.have_begun(self, count: Int, end: Int) -> Bool {
  count == 0 or (0 < count <= @turns.size and @turns[count - 1].from <= end)
}
