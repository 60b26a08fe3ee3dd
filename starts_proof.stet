// Why the start whose turn it is is the best one.

part of starts

spec fn takes_over(earlier: Start, later: Start, sizes: Sizes, from: Int) -> Bool {
  from >= later.at + sizes.min and every end: Size {
    if end < from {
      not later.reaches(sizes, end) or earlier.matches(sizes, end, later.rank(end))
    } else {
      not earlier.reaches(sizes, end) or later.matches(sizes, end, earlier.rank(end))
    }
  }
}

spec fn are_turns(turns: [Turn], sizes: Sizes) -> Bool {
  (turns.is_empty() or turns[0].from == turns[0].start.at + sizes.min)
    and (every turn in turns { turn.start.is_possible() })
    and (every k in 1..turns.size {
      takes_over(turns[k - 1].start, turns[k].start, sizes, turns[k].from)
    })
    and every k, turn in turns {
      every j in 0..k {
        turns[j].start.at < turn.start.at and turns[j].from < turn.from
      }
    }
}

// Each start is matched by its neighbor on the way to the one whose turn it is.
proof fn turn_is_best(turns: [Turn], sizes: Sizes, end: Size, begun: Int, k: Int) {
  require are_turns(turns, sizes), 0 <= k < turns.size, 0 <= begun <= turns.size
  require begun == 0 or turns[begun - 1].from <= end
  require begun == turns.size or end < turns[begun].from
  require turns[k].start.reaches(sizes, end)
  decreases (k - (begun - 1)).abs()
  claim begun > 0 and turns[begun - 1].start.matches(sizes, end, turns[k].start.rank(end))

  if k != begun - 1 {
    nearer = if k < begun { k + 1 } else { k - 1 }
    prove turns[nearer].start.matches(sizes, end, turns[k].start.rank(end))
    turn_is_best(turns, sizes, end, begun, nearer)
  }
}

proof fn squares_cross(longer: Int, shorter: Int, behind: Int, per_item: Int) {
  require shorter < longer, per_item == behind.floor_div(longer - shorter)
  claim (square(longer) - square(shorter) > behind) == (longer + shorter > per_item)
}
