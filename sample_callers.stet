// Uses the package as a program would, to prove what holds across several calls. proved.stet picks
// the types of symbol.

part of proved

pub data Request { count: Count, tolerance: Percent }
pub data Session { at: Size, first: Request, subdivisions: List<(Size, Request)> }

pub data Item<Key: Owned> { id: Int, key: Key }

// An item's key leads to its range after a division and any subdivisions, including refused ones.
// Nothing on the way panics, so the calls can't `require` more than is tested here.
fn is_found<S: Symbol>(items: [Item<List<S>>], session: Session) -> Bool {
  claim result
  claim never panics except [problems.add_cost, "deep recursion"]

  Session { at, first, subdivisions } = session
  if at >= items.size { return true }
  var division = spines.divide(items, item => item.key, first.count, first.tolerance) catch _ {
    return true
  }

  for (index, request) in subdivisions {
    if index >= division.ranges.size { continue }
    division.subdivide(index, request.count, request.tolerance) catch _ { continue }
  }

  proof spines.each_item_has_one_range(division, at)
  range = division.ranges[find_any(division, items[at].key)]
  range.start <= at < range.end
}

// `find` can't `require` anything of its key, so one that no item has is looked up too.
fn find_any<S: Symbol>(division: spines.Division<S>, key: [S]) -> Size {
  claim never panics

  division.find(key)
}

// The same for a key that's text, which is looked up by its characters.
pub fn text_is_found(items: [Item<Text>], at: Size, request: Request) -> Bool {
  claim result
  claim never panics except [problems.add_cost, "deep recursion"]

  if at >= items.size { return true }
  Request { count, tolerance } = request
  division = spines.divide_text(items, item => item.key, count, tolerance) catch _ { return true }
  proof spines.each_item_has_one_range(division, at)
  range = division.ranges[division.find(items[at].key.char_list())]
  range.start <= at < range.end
}

// A sorted list is never refused an outline. An item's key leads to the page that holds it, which
// is short unless all its keys are equal, and no row is too wide.
fn is_on_short_page<S: Symbol>(items: [Item<List<S>>], at: Size, layout: Layout) -> Bool {
  claim result
  claim never panics except [problems.add_cost, "deep recursion"]

  if at >= items.size { return true }
  Layout { page_size, width, tolerance } = layout
  outline = spines.nest(items, item => item.key, page_size, width, tolerance) catch refusal {
    return refusal is :unsorted(later) and items[later].key < items[later - 1].key
  }

  key = items[at].key
  proof spines.each_item_has_one_page(outline, at)
  page = outline.pages[find_any_page(outline, key)]
  page.start <= at < page.end
    and (page.size() <= page_size or items[page.start..page.end].all(item => item.key == key))
    and outline.top().tabs.size <= width
    and outline.rows.all(row => row.tabs.size <= width)
}

fn find_any_page<S: Symbol>(outline: spines.Outline<S>, key: [S]) -> Size {
  claim never panics

  outline.find(key)
}

// The same lookup for a key that's text.
pub fn text_is_on_page(items: [Item<Text>], at: Size, layout: Layout) -> Bool {
  claim result
  claim never panics except [problems.add_cost, "deep recursion"]

  if at >= items.size { return true }
  Layout { page_size, width, tolerance } = layout
  outline = spines.nest_text(items, item => item.key, page_size, width, tolerance) catch refusal {
    return refusal is :unsorted(_)
  }

  proof spines.each_item_has_one_page(outline, at)
  page = outline.pages[outline.find(items[at].key.char_list())]
  page.start <= at < page.end
}
