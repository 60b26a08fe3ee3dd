fn shortlist_of(costs: [Size?], count: Int, min: Size, max: Size) -> Shortlist? {
  shortlist_for(Problem(costs, count, Sizes { min, max }))
}

test "if any size will do, it keeps the cheapest cuts and those that tie with them" {
  expect shortlist_of([none, 3, 1, 2, 3, 2, 3, 0], 3, 1, 7)
    == Shortlist { costs: [none, none, 1, 2, none, 2, none, 0], floor: 3 }
}

test "it keeps a dear cut if the sizes need one" {
  list = shortlist_of([none, 1, 9, 8, 9, 1, 0], 2, 1, 4) else panic("there is a solution")
  expect list.costs[2..5] == [none, 8, none] and list.floor == 8
}

test "there is none if no ranges reach the end" {
  expect shortlist_of([none, 1, none, none, 0], 2, 1, 2) is none
}

test "there is none if the costs don't add up in an Int" {
  expect shortlist_of(List.filled(201, some(1 << 56)), 200, 1, 1) is none
}
