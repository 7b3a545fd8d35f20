// Reads a line that's no table's row: a time, then a name, and then any words.
import unicode
import ./events { Event, Problem, Style }
import ./times
import ./words { cut_enclosed, cut_word, is_padding, tidy }

pub fn parse(style: Style, line: Str) -> Event {
  (time, after) = style.leading_time(tidy(line)) else fail Problem.no_time
  rest = tidy(tidy(after).trim_prefix("- "))

  // A time that's only partly read would be wrong, and the rest of it would become a commuter.
  if style.time_pattern is none and continues_time(rest) { fail Problem.no_time }

  if not style.is_chat {
    (from_name, follows_bar) = skip_to_name(rest)
    if style.time_pattern is none and times.is_when(first_field(from_name)) { fail Problem.no_name }
    (name, words) = cut_name(line, from_name, follows_bar)
    return events.event(time, name, words)
  }

  (name, some(words)) = rest.cut(':') else fail Problem.no_speaker
  events.event(time, name, words)
}

fn continues_time(rest: Str) -> Bool {
  word = first_field(rest)
  rest.starts_with(",") or times.is_when(word) or times.is_suffix(word)
}

fn first_field(text: Str) -> Str {
  unicode.split_prefix_where(text, c => c != ',' and not c.is_space()).0
}

fn is_level(word: Str) -> Bool {
  marked = word.trim_suffix(":")
  level = marked.strip_prefix("[")?.strip_suffix("]") else marked
  level is "TRACE" | "DEBUG" | "INFO" | "NOTICE" | "WARN" | "WARNING" | "ERROR" | "CRITICAL"
    | "FATAL"
}

// Passes over one level, and any lone dashes and bars. Returns what's left, and whether a bar came
// just before it.
fn skip_to_name(text: Str) -> (Str, Bool) {
  var rest = text, has_level = false, follows_bar = false
  loop {
    (word, after) = cut_word(rest)
    if word is not "-" | "|" {
      if has_level or not is_level(word) { return (rest, follows_bar) }
      has_level = true
    }

    follows_bar = word == "|"
    rest = after
  }
}

// A name is one word, unless it's in angle brackets or quotes, or between two lone bars or two
// tabs. `text` is the end of `tidy(line)`, from the name on.
fn cut_name(line: Str, text: Str, follows_bar: Bool) -> (Str, Str) {
  if cut_enclosed(text) is some((name, after)) {
    words = tidy(after.trim_prefix(":"))
    if follows_bar and cut_word(words) is ("|", after_bar) { return (name, after_bar) }
    return (name, words)
  }

  at_bar = if follows_bar { cut_at_bar(text) } else { none }
  (name, words) = at_bar else cut_between_tabs(line, text) else cut_word(text)
  (name.trim_suffix(":"), words)
}

// Returns what's on each side of the first lone bar. `text` is tidy.
fn cut_at_bar(text: Str) -> (Str, Str)? {
  var rest = text
  while not rest.is_empty() {
    (word, after) = cut_word(rest)
    if word == "|" { return (tidy(text[..text.size - rest.size]), after) }
    rest = after
  }

  none
}

// Returns what's on each side of the next tab, if one also came just before `text` and its first
// word doesn't end in a colon. This looks at the whole line, since `text` has lost any tab at its
// end.
fn cut_between_tabs(line: Str, text: Str) -> (Str, Str)? {
  if not line.has('\t') or starts_with_speaker(text) { return none }
  start = unicode.split_suffix_where(line, c => is_padding(c)).0.size - text.size
  gap = unicode.split_suffix_where(line[..start], c => is_padding(c)).1
  if not gap.has('\t') { return none }
  (name, some(words)) = line[start..].cut('\t') else return none
  (tidy(name), words)
}

// Whether the first word ends in a colon.
pub fn starts_with_speaker(text: Str) -> Bool {
  text.has(':') and tidy(cut_word(text).0).ends_with(":")
}
