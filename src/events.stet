// Says what an event is, and finds its time in a log's text.
import ./times { Time }
import ./words { cut_before_gap, cut_margin, is_invisible, tidy }

pub data Event { time: Time, name: Text, words: Text }

pub table Problem | message: LogLine {
  no_time         | "no time could be read"
  no_name         | "there's a time but no name"
  no_speaker      | "there's no colon after a name"
  extra_cells     | "it has more cells than the heading, so its words may need quotes"
  run_together    | "it has several events, with only carriage returns between them"
}

pub fn event(time: Time, name: Str, words: Str) -> Event {
  if is_invisible(name) { fail Problem.no_name }
  Event { time, name: tidy(name), words: if is_invisible(words) { "" } else { tidy(words) } }
}

// How a log is written.
pub data Style {
  today: Moment,               // for times that have no year
  time_pattern: Text? = none,  // in place of the usual forms of time
  is_chat: Bool = false,       // a name runs to a colon, and may have spaces
}

// A syslog time begins with its month, such as Apr, and an ISO or a Unix time never begins with a
// letter. So the first byte says which to try, and other logs are spared the slow search for a
// year.
fn looks_like_syslog(text: Str) -> Bool { text.bytes is ['A'..='Z', ..] }

// Reads text that's a time and nothing more, such as a table's cell.
pub fn Style.whole_time(self, text: Str) -> Time? {
  if @time_pattern is some(pattern) { return times.parse_as(pattern, text, @today) }
  if looks_like_syslog(text) { times.parse_syslog(text, @today) } else { times.parse(text) }
}

// Returns the time that starts the line, and what follows it. That includes the whole gap after the
// time, since a tab there has a meaning. A time in square brackets is tried first.
pub fn Style.leading_time(self, line: Str) -> (Time, Str)? {
  if line.strip_prefix("[")?.cut(']') is some((inside, some(rest))) {
    if @whole_time(inside) is some(time) { return (time, rest) }
    if @time_pattern is none and @leading_syslog(inside) is some((time, "")) { return (time, rest) }
  }

  if @time_pattern is some(pattern) { return @leading_match(pattern, line) }
  if looks_like_syslog(line) { return @leading_syslog(line) }
  end = iso_size(line)
  (try times.parse(line[..end]), line[end..])
}

// The same, for a syslog time and any year that follows it.
fn Style.leading_syslog(self, line: Str) -> (Time, Str)? {
  end = syslog_size(line)
  (word, rest) = cut_before_gap(tidy(line[end..]))
  if not @is_chat and times.is_year(word) {
    return (try times.parse_syslog_with_year("{line[..end]} {word}"), rest)
  }

  (try times.parse_syslog(line[..end], @today), line[end..])
}

// The clock is the word that follows a date such as "Apr 13 ".
fn syslog_size(line: Str) -> Size {
  date = line.first_bytes(7)
  date.size + cut_before_gap(line[date.size..]).0.size
}

// Finds the longest run of words that matches. No directive stands for more than 16 bytes for each
// of its own, which spares a long line from being tried at every word.
fn Style.leading_match(self, pattern: Str, line: Str) -> (Time, Str)? {
  for end in reverse 1..=min(line.size, 16 * pattern.size) {
    if end < line.size and not line[end].is_space() { continue }
    time = times.parse_as(pattern, line[..end], @today) else continue

    // The match may have taken in part of the gap.
    return (time, line[cut_margin(line[..end]).0.size..])
  }

  none
}

// The size of the ISO or Unix time that starts the line, if one does.
fn iso_size(line: Str) -> Size {
  // A word only joins the time if it's shaped like a clock or an offset. ISO 8601 alone would read
  // a name such as 12 or +20 as an hour or an offset.
  var end = line.bytes.find_or_end(' ')
  if times.is_clock(word_after(line, end)) { end += 1 + word_after(line, end).size }
  if times.is_offset(word_after(line, end)) { end += 1 + word_after(line, end).size }
  end
}

fn word_after(line: Str, at: Size) -> Str { line[at..].trim_prefix(" ").cut(' ').0 }
