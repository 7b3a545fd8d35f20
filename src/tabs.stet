// Says what a tab means on a line that's under no heading. It has three meanings, which are here in
// the order that they're tried. Any other tab is a gap, like a space.
import ./events { Event, Style }
import ./tables { Order, Separator }
import ./words { cut_word, tidy }

// 1. It stands for a space, if it's the line's only tab, and is between the time and a word that
// ends in a colon. As a table's row, the whole message would be the name.
pub fn stands_for_space(style: Style, line: Str) -> Bool {
  (before, some(after)) = line.cut('\t') else return false
  not after.has('\t')
    and starts_with_speaker(tidy(after))
    and style.whole_time(tidy(before)) is not none
}

// 2. It ends a cell, if the cells make a row. One that starts with its name is only tried after a
// plain line, and so after the third meaning.
pub fn row(style: Style, line: Str, order: Order) -> Event? {
  tables.bare_row(style, line, Separator.tab, order)
}

// 3. It ends a name on a plain line, if the `gap` before that name has a tab too, and the name's
// first word doesn't end in a colon. With no words, it's in the `margin` that follows `text`.
// Returns the name and the words.
pub fn cut_name(gap: Str, text: Str, margin: Str) -> (Str, Str)? {
  if not gap.has('\t') or starts_with_speaker(text) { return none }
  (name, words) = text.cut('\t')
  if words is none and not margin.has('\t') { return none }
  (tidy(name), words else "")
}

// Whether the first word ends in a colon. Most text has none, which is quicker to see.
fn starts_with_speaker(text: Str) -> Bool {
  text.has(':') and tidy(cut_word(text).0).ends_with(":")
}
