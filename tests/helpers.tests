// What the worked examples share. Each name is its own key.

import spines { Division }
import tasks

pub fn divided(names: [Text], count: Int, tolerance: Int = 0) -> Division<Char> {
  spines.divide_text(names, name => name, count, tolerance)
}

pub fn texts(division: Division<Char>) -> List<Text> {
  division.ranges.map(range => range.label.text())
}

pub fn panics(call: fn() fails spines.Refusal) -> Bool {
  tasks.isolated(() => call()) catch tasks.StopReport(_) { return true }
  false
}
