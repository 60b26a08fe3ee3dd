// Picks the types of symbol that the package is proved for. A generic function or law is proved
// only for the types that it's used with, so this file uses each one with each type. It never runs,
// and the package's users can't import it.

part sample_callers

import ./problems
import ./spines { Count, Division, Layout, Outline, Percent, Symbol, ends_on_mark }

// These stand for any arguments at all.
pub data Inputs<S: Symbol> {
  items: List<Item<List<S>>>,
  session: Session,
  layout: Layout,
  division: Division<S>,
  outline: Outline<S>,
}

pub fn for_chars(inputs: Inputs<Char>) {
  use_divisions(inputs)
  use_outlines(inputs)
  use_written_labels(inputs)
}

// A Text may be a word or a grapheme.
pub fn for_texts(inputs: Inputs<Text>) {
  use_divisions(inputs)
  use_outlines(inputs)
  use_written_labels(inputs)
}

pub fn for_bytes(inputs: Inputs<u8>) {
  use_divisions(inputs)
  use_outlines(inputs)
}

pub fn for_ints(inputs: Inputs<Int>) {
  use_divisions(inputs)
  use_outlines(inputs)
}

// No claim needs the `proof` steps from here on, so each has a comment. Without one,
// `stet prove --prune` would remove it, and its law would no longer be proved for these types.

fn use_divisions<S: Symbol>(inputs: Inputs<S>) {
  _ = is_found(inputs.items, inputs.session)

  proof spines.each_item_has_one_range(inputs.division, 0)      // Where an item is.
  proof spines.equal_keys_stay_together(inputs.division, 0, 0)  // Where equal keys are.
}

fn use_outlines<S: Symbol>(inputs: Inputs<S>) {
  _ = is_on_short_page(inputs.items, inputs.session.at, inputs.layout)

  proof spines.each_item_has_one_page(inputs.outline, 0)      // Where an item is.
  proof spines.equal_keys_share_a_page(inputs.outline, 0, 0)  // Where equal keys are.
  proof spines.rows_lead_to_found_page(inputs.outline, [])    // Where the rows lead.
}

// Only Chars and Texts have marks, and a `text` or `grapheme_text` that tidies them.
fn use_written_labels<S: Symbol>(inputs: Inputs<S>) {
  spec keys = inputs.division.keys
  spec range = inputs.division.ranges[0]

  // What's left alone.
  proof if not ends_on_mark(range.label.first) and not ends_on_mark(range.label.last) {
    spines.unmarked_label_is_whole(keys, range)
  }

  proof spines.drops_just_marks(range.label)           // What's dropped.
  proof spines.writes_on_just_past_marks(keys, range)  // What's added.
  proof spines.ranges_suit_reader(inputs.division, 0)  // A division's labels.
  proof spines.pages_suit_reader(inputs.outline, 0)    // The pages' labels.
  proof spines.tabs_suit_reader(inputs.outline, 0, 0)  // The tabs' labels.
}
