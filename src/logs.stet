// Reads a log a line at a time, and chooses each line's form. A blank line is passed over, and one
// with several events is refused. Any other takes the first of these forms that it fits:
//
// 1. Once there's been a heading, a row under it. Forms 2 to 4 are then never tried.
// 2. A row that starts with its time, with tabs or else with commas.
// 3. A plain line. With --chat, neither form 2 nor form 4 is tried.
// 4. A row that starts with its name, with tabs or else with commas.
// 5. A heading, with commas or else with tabs, unless the log began with an event.
import ./events { Event, Problem, Style }
import ./plain_lines
import ./tables { Columns, Order, Separator, heading }
import ./tabs
import ./words { tidy }

pub type Reader { style: Style, columns: Columns? = none, has_events: Bool = false }

pub fn Reader.new(style: Style) -> Reader { Reader { style } }

// A live log may go on for days, and a date with no year would then fall in the year before.
pub fn Reader.set_today(edit self, today: Moment) { @style.today = today }

// Returns none for a blank line or a heading.
pub fn Reader.read(edit self, line: Str) -> Event? {
  // No other line is passed over in silence, and a log that began plain has no headings.
  claim if succeeds and result is none and not tidy(line).is_empty() {
    (old @columns is not none or not old @has_events)
      and (heading(:comma, line) is not none or heading(:tab, line) is not none)
  }

  // What's passed over is never several lines, so no row is lost along with a heading.
  claim if succeeds and result is none { not tidy(line).has('\r') }

  claim if succeeds and result is not none { @has_events }

  if tidy(line).is_empty() { return none }

  // Otherwise a log whose lines end in CR alone would be one event, with the rest as its words.
  if line.has('\r') and line.split('\r').filter(part => @is_event(part)).size > 1 {
    fail Problem.run_together
  }

  event = @event(line) catch problem {
    if problem is not :no_time or not @may_be_heading(line) { fail problem }
    @columns =
      Separator.all.filter_map(separator => heading(separator, line)).first() else fail problem
    return none
  }

  @has_events = true
  event
}

// Whether a line that has no time may be a heading. A log that began plain stays plain.
fn Reader.may_be_heading(self, line: Str) -> Bool {
  (@columns is not none or not @has_events)
    and not tidy(line).has('\r')
    and not tables.has_number_for_time(@columns, line)
}

// Tries forms 1 to 4.
fn Reader.event(self, line: Str) -> Event {
  if @columns is some(columns) { return columns.row(@style, line) else fail Problem.no_time }
  if tabs.stands_for_space(@style, line) { return bare_event(@style, line.replace("\t", " ")) }
  bare_event(@style, line)
}

// Tries forms 2 to 4. A row that starts with its time goes first, since a plain line would take
// its tab for a gap. One that starts with its name goes last, since a plain line's words may have
// a comma and then a date.
fn bare_event(style: Style, line: Str) -> Event {
  if style.is_chat { return plain_lines.parse(style, line) }
  if bare_row(style, line, :time_then_name) is some(event) { return event }
  plain_lines.parse(style, line) catch problem {
    bare_row(style, line, :name_then_time) else fail problem
  }
}

fn bare_row(style: Style, line: Str, order: Order) -> Event? {
  tabs.row(style, line, order) else tables.bare_row(style, line, :comma, order)
}

pub fn Reader.is_event(self, line: Str) -> Bool {
  _ = @event(line) catch _ { return false }
  true
}
