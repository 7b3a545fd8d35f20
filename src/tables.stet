// Reads the heading and the rows of a table with commas or tabs.
import ./events { Event, Problem, Style }
import ./times
import ./words { tidy }

pub type Separator = comma | tab

// Where a heading puts the words, and whether it has a title for them. Words that run on go to the
// end of the line, since they may have separators of their own. A row with more cells than its
// heading is refused where a stray separator may have pushed other cells out of their columns.
table Layout     | words_run_on: Bool | refuses_extra_cells: Bool {
  titled_last    | true               | false  // id,time,name,text
  titled_earlier | false              | true   // time,text,name
  untitled_third | true               | false  // time,host,status
  untitled_later | true               | true   // id,time,host,status
}

// What a table's heading says.
pub type Columns {
  separator: Separator,
  layout: Layout,
  count: Size,
  time: Size,
  name: Size,
  words: Size,
}

// `onward` is the line from this cell to its end, unless this is the last cell.
data Cell { contents: Contents, onward: Str? }

// Only a cell that was in quotes needs a copy of its text.
type Contents = bare(Str) | unquoted(Text)

fn Cell.text(self) -> Str {
  match @contents {
    :bare(text) => text
    :unquoted(text) => text
  }
}

const time_headings: List<Text> = ["time", "timestamp", "datetime", "when", "ts", "date"]
const name_headings: List<Text> = ["name", "who", "user", "author", "sender", "from", "host"]
const words_headings: List<Text> = ["words", "message", "msg", "text", "content"]

// Whether a long number stands where the time should. Such a line is an event whose time can't be
// read, even if its words look like titles.
pub fn has_number_for_time(under: Columns?, line: Str) -> Bool {
  if under is some(columns) {
    return starts_with_long_number(columns.separator.cells(line).get(columns.time)?.text() else "")
  }

  Separator.all.any(separator => {
    separator.cells(line).first_items(2).any(cell => starts_with_long_number(cell.text()))
  })
}

// A year or a column's number may be a title.
fn starts_with_long_number(cell: Str) -> Bool {
  tidy(cell).trim_prefix("[").bytes.skip(0, digits) >= 7
}

fn Separator.mark(self) -> u8 {
  if self is :tab { '\t' } else { ',' }
}

// Cuts a line into its cells, and stops after `most` of them. Each cell's quotes are judged by
// themselves, so a stray one can't spoil the rest of the row.
fn Separator.cells(self, line: Str, most: Size? = none) -> List<Cell> {
  var cells = List<Cell>(), rest = line.trim_prefix("\u{feff}")
  cells.reserve(4)  // Few rows need more.
  loop {
    (contents, after) = @cut(rest)
    cells.push(Cell { contents, onward: if after is none { none } else { rest } })
    if cells.size == most { return cells }
    rest = after else return cells
  }
}

// The words that begin in the cell at `at`, if a row has one.
fn words_from(cells: [Cell], at: Size, run_on: Bool) -> Str {
  cell = cells.get(at) else return ""
  if run_on and cell.onward is some(rest) { rest } else { cell.text() }
}

// Returns the first cell, and what follows its separator.
fn Separator.cut(self, text: Str) -> (Contents, Str?) {
  if self is :comma and cut_quoted(text) is some(found) { return found }
  (cell, after) = text.cut(@mark())
  (:bare(cell), after)
}

// Returns none unless the first cell is wholly in quotes, inside which "" is a quote.
fn cut_quoted(text: Str) -> (Contents, Str?)? {
  inside = try text.trim_start().strip_prefix("\"")
  var end = try inside.find('"')
  while inside[end..].starts_with(`""`) { end += 2 + try inside[end + 2..].find('"') }
  (stray, after) = inside[end + 1..].cut(',')
  if not tidy(stray).is_empty() { return none }
  (:unquoted(inside[..end].replace(`""`, `"`)), after)
}

pub fn heading(separator: Separator, line: Str) -> Columns? {
  titles = separator.cells(line).map(cell => tidy(cell.text()).lower_ascii())
  (time, name) = (try column(titles, time_headings), try column(titles, name_headings))
  titled = column(titles, words_headings)

  // With no title, the words are whatever follows both the time and the name.
  words = titled else (max(time, name) + 1)
  layout: Layout = if titled is none {
    if words == 2 { :untitled_third } else { :untitled_later }
  } else {
    if words == titles.size - 1 { :titled_last } else { :titled_earlier }
  }

  Columns { separator, layout, count: titles.size, time, name, words }
}

fn column(titles: [Text], headings: [Text]) -> Size? {
  headings.filter_map(wanted => titles.find(wanted)).first()
}

// Reads a row under this heading. Returns none if it has no time in the time's column.
pub fn Columns.row(self, style: Style, line: Str) -> Event? {
  cells = @separator.cells(line, most: if @layout.refuses_extra_cells { none } else { @words + 1 })
  time = try style.whole_time(tidy(try cells.get(@time)?.text()))
  if @layout.refuses_extra_cells and @is_overfull(cells) { fail Problem.extra_cells }
  name = cells.get(@name)?.text() else ""
  events.event(time, name, words_from(cells, @words, @layout.words_run_on))
}

fn Columns.is_overfull(self, cells: [Cell]) -> Bool {
  cells[min(@count, cells.size)..].any(cell => not cell.text().is_blank())
}

// The first two cells of a row that's under no heading. Any words follow them.
pub type Order = time_then_name | name_then_time

// Returns none unless the line is such a row.
pub fn bare_row(style: Style, line: Str, separator: Separator, order: Order) -> Event? {
  if not line.has(separator.mark()) { return none }
  cells = separator.cells(line, most: 3)
  [first, second, ..] = cells else return none
  if separator is :comma and splits_seconds(first.text(), second.text()) { return none }
  (time_at, name_at) = if order is :time_then_name { (0, 1) } else { (1, 0) }
  time = try style.whole_time(tidy(cells[time_at].text()))
  name = tidy(cells[name_at].text())
  if times.is_when(name) { return none }
  events.event(time, name, words_from(cells, 2, run_on: true))
}

const digits = ascii_set("0123456789")
const blanks = ascii_set(" \t")

// Whether the comma between two cells is the one before a fraction of a second. Python and Java log
// a time as 09:00:00,123, .NET as 09:00:00,1234567 and GNU date as 09:00:00,123456789+07:00.
fn splits_seconds(before: Str, after: Str) -> Bool {
  if before.bytes is not [.., ':', _, _, ':', _, _] { return false }
  end = after.find_in(blanks) else return false
  word = after[..end]
  places = word.bytes.skip(0, digits)
  zone = word[places..]
  places is 3 | 6 | 7 | 9 and (zone is "" | "Z" or times.is_offset(zone))
}
