// Reads the heading and the rows of a table with commas or tabs.
import ./events { Event, Problem, Style }
import ./times
import ./words { tidy }

pub type Separator = comma | tab

// What a table's heading says. With no title for words, they follow both the time and the name.
pub data Columns { separator: Separator, count: Size, time: Size, name: Size, words: Size? }

const time_headings: List<Text> = ["time", "timestamp", "datetime", "when", "ts", "date"]
const name_headings: List<Text> = ["name", "who", "user", "author", "sender", "from", "host"]
const words_headings: List<Text> = ["words", "message", "msg", "text", "content"]

// Whether a long number stands where the time should. Such a line is an event whose time can't be
// read, even if its words look like titles.
pub fn has_number_for_time(under: Columns?, line: Str) -> Bool {
  if under is some(columns) {
    return starts_with_long_number(columns.separator.cells(line).get(columns.time) else "")
  }

  Separator.all.any(separator => {
    separator.cells(line).first_items(2).any(cell => starts_with_long_number(cell))
  })
}

// A year or a column's number may be a title.
fn starts_with_long_number(cell: Str) -> Bool {
  tidy(cell).trim_prefix("[").bytes.skip(0, digits) >= 7
}

fn Separator.mark(self) -> u8 {
  if self is :tab { '\t' } else { ',' }
}

// The cell at `words_at` runs to the end of the line, since words may have separators of their own.
// Each cell's quotes are judged by themselves, so a stray one can't spoil the rest of the row.
fn Separator.cells(self, line: Str, words_at: Size? = none) -> List<Text> {
  var cells = List<Text>(), rest = line.trim_prefix("\u{feff}")
  loop {
    (cell, after) = @cut(rest)
    if cells.size == words_at and after is not none { return cells + [Text(rest)] }
    cells.push(cell)
    rest = after else return cells
  }
}

// Returns the first cell, and what follows its separator.
fn Separator.cut(self, text: Str) -> (Text, Str?) {
  if self is :comma and cut_quoted(text) is some(found) { return found }
  (cell, after) = text.cut(@mark())
  (cell, after)
}

// Returns none unless the first cell is wholly in quotes, inside which "" is a quote.
fn cut_quoted(text: Str) -> (Text, Str?)? {
  inside = try text.trim_start().strip_prefix("\"")
  var end = try inside.find('"')
  while inside[end..].starts_with(`""`) { end += 2 + try inside[end + 2..].find('"') }
  (stray, after) = inside[end + 1..].cut(',')
  if not tidy(stray).is_empty() { return none }
  (inside[..end].replace(`""`, `"`), after)
}

pub fn heading(separator: Separator, line: Str) -> Columns? {
  titles = separator.cells(line).map(cell => tidy(cell).lower_ascii())
  Columns {
    separator,
    count: titles.size,
    time: try column(titles, time_headings),
    name: try column(titles, name_headings),
    words: column(titles, words_headings),
  }
}

fn column(titles: [Text], headings: [Text]) -> Size? {
  headings.filter_map(wanted => titles.find(wanted)).first()
}

pub fn row(style: Style, columns: Columns, line: Str) -> Event? {
  words_at = columns.words else (max(columns.time, columns.name) + 1)
  ends_in_words = columns.words is none or words_at == columns.count - 1
  cells = columns.separator.cells(line, if ends_in_words { words_at } else { none })
  time = try style.whole_time(tidy(try cells.get(columns.time)))

  // An extra cell may be half of an earlier one. That's harmless if the time and the name come
  // first, and all the rest is words.
  may_have_slipped = if columns.words is none {
    words_at > 2 and columns.is_overfull(columns.separator.cells(line))
  } else {
    columns.is_overfull(cells)
  }

  if may_have_slipped { fail Problem.extra_cells }
  events.event(time, cells.get(columns.name) else "", cells.get(words_at) else "")
}

fn Columns.is_overfull(self, cells: [Text]) -> Bool {
  cells[min(@count, cells.size)..].any(cell => not cell.is_blank())
}

// Reads a row of a table that has no heading: a time and a name, in either order, and then words.
pub fn bare_row(style: Style, line: Str, time_at: Int) -> Event? {
  for separator in [Separator.tab, Separator.comma] {
    if not line.has(separator.mark()) { continue }
    cells = separator.cells(line, words_at: 2)
    if cells.size < 2 or (separator is :comma and splits_seconds(cells[0], cells[1])) { continue }
    time = style.whole_time(tidy(cells[time_at])) else continue
    name = tidy(cells[1 - time_at])
    if times.is_when(name) { continue }
    return events.event(time, name, cells.get(2) else "")
  }

  none
}

const digits = ascii_set("0123456789")
const blanks = ascii_set(" \t")

// Whether the comma between two cells is the one before a fraction of a second. Python and Java log
// a time as 09:00:00,123, .NET as 09:00:00,1234567 and GNU date as 09:00:00,123456789+07:00.
fn splits_seconds(before: Str, after: Str) -> Bool {
  if before.bytes is not [.., ':', _, _, ':', _, _] { return false }
  end = after.find_in(blanks) else return false
  word = after[..end]
  places = word.bytes.skip(0, digits)
  zone = word[places..]
  places is 3 | 6 | 7 | 9 and (zone is "" | "Z" or times.is_offset(zone))
}
