// Prints a nested index. This is README.md's example of an outline.

import spines { Outline, Row }

// allow(may-not-terminate): a tab only opens a row that comes earlier in `outline.rows`.
fn print_row(outline: Outline<Char>, row: Row<Char>, towns: [Text]) {
  for tab in row.tabs {
    heading = "  ".repeat(row.path.size) + tab.label.text()
    match tab.opens {
      :page(_) => Console.print("{heading}: {towns[tab.start..tab.end].join(", ")}")
      :row(index) => {
        Console.print(heading)
        print_row(outline, outline.rows[index], towns)
      }
    }
  }
}

fn main() {
  towns: List<Text> = ["Acton", "Bath", "Cadiz", "Calais", "Camden", "Delhi", "Delphi", "Derby"]
  outline = spines.nest_text(towns, town => town, page_size: 3, width: 2, tolerance: 25)
  print_row(outline, outline.top(), towns)

  number = outline.find("Cairo".char_list())
  Console.print("Cairo belongs on page {number}, whose path is {outline.pages[number].path}")
}
