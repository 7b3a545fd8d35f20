// Reads a roster's text.
import ./habits { Habit }
import ./leaves { Leave }
import ./roster { Entry, Line, Mistake, Problem, Roster }
import ./times { day, hour, minute }
import ./words { cut_enclosed, cut_word, is_invisible, tidy }

const longest_span = 3650 * day

pub fn read(lines: [Text]) -> Roster {
  var found = List<Line>()
  for at, line in lines {
    entry = parse(line) catch problem { fail Mistake { line_number: at + 1, problem } }
    if entry is some(said) { found.push(Line { number: at + 1, entry: said }) }
  }

  Roster.new(found)
}

// Returns none for a blank line or a comment.
fn parse(line: Str) -> Entry? {
  text = tidy(line)

  // Otherwise a roster whose lines end in CR alone could pass for one comment, or one `same` line.
  if text.has('\r') { fail Problem.run_together }
  if text.is_empty() or text.starts_with("#") { return none }

  (keyword, rest) = cut_word(without_remark(text))
  match keyword {
    "same" => same(rest)
    "expect" => expected(rest)
    "away" => away(rest)
    "left" => left(rest)
    else => fail Problem.no_form
  }
}

// A remark begins at a # that stands alone, outside quotes and angle brackets. `text` is tidy.
fn without_remark(text: Str) -> Str {
  var rest = text
  while not rest.is_empty() {
    if is_enclosed(rest) {
      (_, after) = cut_enclosed(rest) else break
      rest = cut_word(after).1
    } else {
      (word, after) = cut_word(rest)
      if is_lone_hash(word) { return tidy(text[..text.size - rest.size]) }
      rest = after
    }
  }

  text
}

fn is_lone_hash(word: Str) -> Bool {
  word.cut('#') is (before, some(after)) and is_invisible(before) and is_invisible(after)
}

fn is_enclosed(text: Str) -> Bool { text.bytes is ['"' | '<', ..] }

fn same(text: Str) -> Entry {
  var names = List<Text>(), rest = text
  while not rest.is_empty() {
    (name, after) = cut_name(rest)
    names.push(name)
    rest = after
  }

  if names.size < 2 { fail Problem.bad_same }
  :same(names)
}

fn expected(text: Str) -> Entry {
  (name, rest) = cut_name(text)
  (word, "") = cut_word(rest) else fail Problem.bad_expect
  :expected(name, span(word) else fail Problem.bad_span)
}

fn span(word: Str) -> Habit? {
  unit = match try word.bytes.last() {
    's' => 1000
    'm' => minute
    'h' => hour
    'd' => day
    else => return none
  }

  count = try word[..word.size - 1].parse_digits(10)
  if 1 <= count <= longest_span / unit { count * unit } else { none }
}

fn away(text: Str) -> Entry {
  (name, rest) = cut_name(text)
  (first, after) = cut_word(rest)
  (second, "") = cut_word(after) else fail Problem.bad_away
  from = times.parse(first) else fail Problem.bad_time
  to = times.parse_end(second) else fail Problem.bad_time
  if from >= to { fail Problem.backward_leave }
  :away(name, Leave { from, to })
}

fn left(text: Str) -> Entry {
  (name, rest) = cut_name(text)
  (word, "") = cut_word(rest) else fail Problem.bad_left
  :left(name, times.parse_end(word) else fail Problem.bad_time)
}

// Returns the name that starts the text, and the text from the next word on. A quote that's left
// open is refused, since each word after it would become a name.
fn cut_name(text: Str) -> (Str, Str) {
  (name, rest) = if is_enclosed(text) {
    (inside, after) = cut_enclosed(text) else fail Problem.bad_name
    (stray, next) = cut_word(after)
    if not tidy(stray).is_empty() { fail Problem.bad_name }
    (inside, next)
  } else {
    cut_word(text)
  }

  if is_invisible(name) { fail Problem.bad_name }
  (tidy(name), rest)
}
