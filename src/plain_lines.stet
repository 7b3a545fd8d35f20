// Reads a line that's no table's row: a time, then a name, and then any words.
import unicode
import ./events { Event, Problem, Style }
import ./tabs
import ./times
import ./words { cut_before_gap, cut_enclosed, cut_gap, cut_margin, cut_word, tidy }

// A line from its name on, with the gap before the name, and whether a lone bar came before that.
data Tail { follows_bar: Bool, gap: Str, text: Str }

pub fn parse(style: Style, line: Str) -> Event {
  (body, margin) = cut_margin(line)
  (time, after_time) = style.leading_time(cut_gap(body).1) else fail Problem.no_time
  rest = cut_gap(cut_gap(after_time).1.trim_prefix("- ")).1

  // A time that's only partly read would be wrong, and the rest of it would become a commuter.
  if style.time_pattern is none and continues_time(rest) { fail Problem.no_time }

  if style.is_chat {
    (name, some(words)) = rest.cut(':') else fail Problem.no_speaker
    return events.event(time, name, words)
  }

  tail = skip_to_name(after_time)
  if style.time_pattern is none and times.is_when(first_field(tail.text)) { fail Problem.no_name }
  (name, words) = tail.cut_name(margin)
  events.event(time, name, words)
}

fn continues_time(rest: Str) -> Bool {
  word = first_field(rest)
  rest.starts_with(",") or times.is_when(word) or times.is_suffix(word)
}

fn first_field(text: Str) -> Str {
  unicode.split_prefix_where(text, c => c != ',' and not c.is_space()).0
}

fn is_level(word: Str) -> Bool {
  marked = word.trim_suffix(":")
  level = marked.strip_prefix("[")?.strip_suffix("]") else marked
  level is "TRACE" | "DEBUG" | "INFO" | "NOTICE" | "WARN" | "WARNING" | "ERROR" | "CRITICAL"
    | "FATAL"
}

// Passes over one level, and any lone dashes and bars.
fn skip_to_name(after_time: Str) -> Tail {
  var rest = after_time, has_level = false, follows_bar = false
  loop {
    (gap, text) = cut_gap(rest)
    (word, after) = cut_before_gap(text)
    if word is not "-" | "|" {
      if has_level or not is_level(word) { return Tail { follows_bar, gap, text } }
      has_level = true
    }

    follows_bar = word == "|"
    rest = after
  }
}

// Returns the name and the words. A name is the first of these that fits: what's in angle brackets
// or quotes, what's between two lone bars, what's between two tabs, or one word. `margin` is the
// padding at the line's end.
fn Tail.cut_name(self, margin: Str) -> (Str, Str) {
  if cut_enclosed(@text) is some((name, after)) {
    words = tidy(after.trim_prefix(":"))
    if @follows_bar and cut_word(words) is ("|", after_bar) { return (name, after_bar) }
    return (name, words)
  }

  at_bar = if @follows_bar { cut_at_bar(@text) } else { none }
  (name, words) = at_bar else tabs.cut_name(@gap, @text, margin) else cut_word(@text)
  (name.trim_suffix(":"), words)
}

// Returns what's on each side of the first lone bar. `text` is tidy.
fn cut_at_bar(text: Str) -> (Str, Str)? {
  var rest = text
  while not rest.is_empty() {
    (word, after) = cut_word(rest)
    if word == "|" { return (tidy(text[..text.size - rest.size]), after) }
    rest = after
  }

  none
}
