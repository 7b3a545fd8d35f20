// Reads one line of a log as an event.
import unicode
import ./times { Time }
import ./words { cut_enclosed, cut_word, is_invisible, is_padding, tidy }

pub data Event { time: Time, name: Text, words: Text }

pub table Problem | message: LogLine {
  no_time         | "no time could be read"
  no_name         | "there's a time but no name"
  no_speaker      | "there's no colon after a name"
  extra_cells     | "it has more cells than the heading, so its words may need quotes"
  run_together    | "it has several events, with only carriage returns between them"
}

// How a log is written.
pub data Style {
  today: Moment,               // for times that have no year
  time_pattern: Text? = none,  // in place of the usual forms of time
  is_chat: Bool = false,       // a name runs to a colon, and may have spaces
}

// Reads a time, then a name, and then any words.
pub fn Style.parse(self, line: Str) -> Event {
  (time, after) = @leading_time(tidy(line)) else fail Problem.no_time
  rest = tidy(tidy(after).trim_prefix("- "))

  // A time that's only partly read would be wrong, and the rest of it would become a commuter.
  if @time_pattern is none and continues_time(rest) { fail Problem.no_time }

  if not @is_chat {
    (from_name, follows_bar) = skip_to_name(rest)
    if @time_pattern is none and times.is_when(first_field(from_name)) { fail Problem.no_name }
    (name, words) = cut_name(line, from_name, follows_bar)
    return event(time, name, words)
  }

  (name, some(words)) = rest.cut(':') else fail Problem.no_speaker
  event(time, name, words)
}

fn continues_time(rest: Str) -> Bool {
  word = first_field(rest)
  rest.starts_with(",") or times.is_when(word) or times.is_suffix(word)
}

fn first_field(text: Str) -> Str {
  unicode.split_prefix_where(text, c => c != ',' and not c.is_space()).0
}

pub fn event(time: Time, name: Str, words: Str) -> Event {
  if is_invisible(name) { fail Problem.no_name }
  Event { time, name: tidy(name), words: if is_invisible(words) { "" } else { tidy(words) } }
}

// Returns the time that starts the line, and what follows it.
fn Style.leading_time(self, line: Str) -> (Time, Str)? {
  if line.strip_prefix("[")?.cut(']') is some((inside, some(rest))) {
    if @whole_time(inside) is some(time) { return (time, rest) }
    if @time_pattern is none and @leading_syslog(inside) is some((time, "")) { return (time, rest) }
  }

  if @time_pattern is some(pattern) { return @leading_match(pattern, line) }
  if line.bytes is ['A'..='Z', ..] { return @leading_syslog(line) }
  end = iso_size(line)
  (try times.parse(line[..end]), line[end..])
}

// The same, for a syslog time and any year that follows it.
fn Style.leading_syslog(self, line: Str) -> (Time, Str)? {
  end = syslog_size(line)
  (word, rest) = cut_word(tidy(line[end..]))
  if not @is_chat and times.is_year(word) {
    return (try times.parse_syslog_with_year("{line[..end]} {word}"), rest)
  }

  (try times.parse_syslog(line[..end], @today), line[end..])
}

// The clock is the word that follows a date such as "Apr 13 ".
fn syslog_size(line: Str) -> Size {
  date = line.first_bytes(7)
  date.size + unicode.split_prefix_where(line[date.size..], c => not c.is_space()).0.size
}

pub fn Style.whole_time(self, text: Str) -> Time? {
  if @time_pattern is some(pattern) { return times.parse_as(pattern, text, @today) }
  if text.bytes is ['A'..='Z', ..] { times.parse_syslog(text, @today) } else { times.parse(text) }
}

// Finds the longest run of words that matches. No directive stands for more than 16 bytes for each
// of its own, which spares a long line from being tried at every word.
fn Style.leading_match(self, pattern: Str, line: Str) -> (Time, Str)? {
  for end in reverse 1..=min(line.size, 16 * pattern.size) {
    if end < line.size and not line[end].is_space() { continue }
    if times.parse_as(pattern, line[..end], @today) is some(time) { return (time, line[end..]) }
  }

  none
}

// The size of the ISO or Unix time that starts the line, if one does.
fn iso_size(line: Str) -> Size {
  // A word only joins the time if it's shaped like a clock or an offset. ISO 8601 alone would read
  // a name such as 12 or +20 as an hour or an offset.
  var end = line.bytes.find_or_end(' ')
  if times.is_clock(word_after(line, end)) { end += 1 + word_after(line, end).size }
  if times.is_offset(word_after(line, end)) { end += 1 + word_after(line, end).size }
  end
}

fn word_after(line: Str, at: Size) -> Str { line[at..].trim_prefix(" ").cut(' ').0 }

fn is_level(word: Str) -> Bool {
  marked = word.trim_suffix(":")
  level = marked.strip_prefix("[")?.strip_suffix("]") else marked
  level is "TRACE" | "DEBUG" | "INFO" | "NOTICE" | "WARN" | "WARNING" | "ERROR" | "CRITICAL"
    | "FATAL"
}

// Passes over one level, and any lone dashes and bars. Returns what's left, and whether a bar came
// just before it.
fn skip_to_name(text: Str) -> (Str, Bool) {
  var rest = text, has_level = false, follows_bar = false
  loop {
    (word, after) = cut_word(rest)
    if word is not "-" | "|" {
      if has_level or not is_level(word) { return (rest, follows_bar) }
      has_level = true
    }

    follows_bar = word == "|"
    rest = after
  }
}

// A name is one word, unless it's in angle brackets or quotes, or between two lone bars or two
// tabs. `text` is the end of `tidy(line)`, from the name on.
fn cut_name(line: Str, text: Str, follows_bar: Bool) -> (Str, Str) {
  if cut_enclosed(text) is some((name, after)) {
    words = tidy(after.trim_prefix(":"))
    if follows_bar and cut_word(words) is ("|", after_bar) { return (name, after_bar) }
    return (name, words)
  }

  at_bar = if follows_bar { cut_at_bar(text) } else { none }
  (name, words) = at_bar else cut_between_tabs(line, text) else cut_word(text)
  (name.trim_suffix(":"), words)
}

// Returns what's on each side of the first lone bar. `text` is tidy.
fn cut_at_bar(text: Str) -> (Str, Str)? {
  var rest = text
  while not rest.is_empty() {
    (word, after) = cut_word(rest)
    if word == "|" { return (tidy(text[..text.size - rest.size]), after) }
    rest = after
  }

  none
}

// Returns what's on each side of the next tab, if one also came just before `text` and its first
// word doesn't end in a colon. This looks at the whole line, since `text` has lost any tab at its
// end.
fn cut_between_tabs(line: Str, text: Str) -> (Str, Str)? {
  if not line.has('\t') or starts_with_speaker(text) { return none }
  start = unicode.split_suffix_where(line, c => is_padding(c)).0.size - text.size
  gap = unicode.split_suffix_where(line[..start], c => is_padding(c)).1
  if not gap.has('\t') { return none }
  (name, some(words)) = line[start..].cut('\t') else return none
  (tidy(name), words)
}

// Whether the first word ends in a colon.
pub fn starts_with_speaker(text: Str) -> Bool {
  text.has(':') and tidy(cut_word(text).0).ends_with(":")
}
