// Reads one line of a log as an event.
import unicode
import ./times { Time }

pub data Event { time: Time, name: Text, words: Text }

pub table Problem | message: LogLine {
  no_time         | "no time could be read"
  no_name         | "there's a time but no name"
}

// Reads a time, then a name, and then any words.
pub fn parse(line: Str) -> Event {
  (time, rest) = leading_time(tidy(line)) else fail Problem.no_time
  (name, words) = cut_name(tidy(rest))
  event(time, name, words)
}

fn event(time: Time, name: Str, words: Str) -> Event {
  if tidy(name).is_empty() { fail Problem.no_name }
  Event { time, name: tidy(name), words: tidy(words) }
}

// Chat exports put invisible direction marks around their fields.
pub fn tidy(text: Str) -> Str {
  unicode.trim_where(text, c => c.is_space() or c.is_unsafe_to_print())
}

// Returns the time that starts the line, and what follows it.
fn leading_time(line: Str) -> (Time, Str)? {
  if line.strip_prefix("[") is some(inside) {
    (text, rest) = inside.cut(']')
    return (try times.parse(text), try rest)
  }

  // A word only joins the time if it's shaped like a clock or an offset. ISO 8601 alone would read
  // a name such as 12 or +20 as an hour or an offset.
  var end = line.bytes.find_or_end(' ')
  if is_clock(word_after(line, end)) { end += 1 + word_after(line, end).size }
  if is_offset(word_after(line, end)) { end += 1 + word_after(line, end).size }
  (try times.parse(line[..end]), line[end..])
}

fn word_after(line: Str, at: Size) -> Str { line[at..].trim_prefix(" ").cut(' ').0 }

fn is_clock(word: Str) -> Bool { word.bytes is ['0'..='9', '0'..='9', ':', '0'..='9', ..] }

fn is_offset(word: Str) -> Bool {
  word.bytes is ['+' | '-', '0'..='9', '0'..='9', '0'..='9', '0'..='9']
    | ['+' | '-', '0'..='9', '0'..='9', ':', '0'..='9', '0'..='9']
}

// A name is one word, unless it's in angle brackets or quotes.
fn cut_name(text: Str) -> (Str, Str) {
  if text.starts_with("<") and text[1..].cut('>') is (name, some(words)) { return (name, words) }
  if text.starts_with("\"") and text[1..].cut('"') is (name, some(words)) {
    return (name, words.trim_prefix(":"))
  }

  (name, words) = unicode.split_prefix_where(text, c => not c.is_space())
  (name.trim_suffix(":"), words)
}
