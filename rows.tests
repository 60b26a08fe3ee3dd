fn words_of(words: Str) -> List<List<Char>> { words.words().map(word => word.char_list()) }

// The row for some of the keys, as in "A to C (5), D (3) within 25%".
fn row_between(keys: [List<Char>], start: Size, end: Size, layout: Layout) -> Text {
  plan = plan_row(keys, cut_costs(keys), start, end, layout)
  tabs = plan.ranges.map(range => "{range.label.text()} ({range.size()})")
  "{tabs.join(", ")} within {plan.tolerance}%"
}

fn top_row(words: Str, page_size: PageSize, width: Width, tolerance: Percent) -> Text {
  keys = words_of(words)
  row_between(keys, 0, keys.size, Layout { page_size, width, tolerance })
}

test "a row has the fewest tabs whose largest allowed size fits a page" {
  expect tab_count(100, 100, Layout { page_size: 30, width: 12, tolerance: 20 }) == 4
  expect tab_count(100, 100, Layout { page_size: 29, width: 12, tolerance: 20 }) == 5
  expect tab_count(101, 101, Layout { page_size: 25, width: 12, tolerance: 0 }) == 5
  expect tab_count(100, 100, Layout { page_size: 99, width: 12, tolerance: 0 }) == 2
  expect tab_count(100, 100, Layout { page_size: 100, width: 12, tolerance: 0 }) == 1
}

test "a row has no more tabs than the width, or than its different keys" {
  expect tab_count(100, 100, Layout { page_size: 1, width: 12, tolerance: 20 }) == 12
  expect tab_count(100, 7, Layout { page_size: 1, width: Int.max_value(), tolerance: 20 }) == 7
  expect tab_count(100, 1, Layout { page_size: 1, width: 12, tolerance: 20 }) == 1
}

test "a row's tolerance is loosened only as far as equal keys need" {
  expect top_row("a a a b", 1, 2, each(0, 49, 50)) == "a (3), b (1) within 50%"
  expect top_row("a a a b", 1, 2, 51) == "a (3), b (1) within 51%"
}

test "cuts that fit the page size beat shorter ones, if there are any" {
  expect top_row("a ba bb bc", 2, 2, 50) == "a to ba (2), bb to bc (2) within 50%"
  expect top_row("a ba bb bc", each(1, 3), 2, 50) == "a (1), b (3) within 50%"
}

test "a row's labels tell its tabs from the keys outside it" {
  layout = Layout { page_size: 1, width: 2, tolerance: 0 }
  expect row_between(words_of("aaa aab ba bb"), 1, 3, layout) == "aab (1), b to ba (1) within 0%"
}
