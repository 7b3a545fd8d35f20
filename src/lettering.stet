// Paints text on the glass. The viewer chooses the font, so widths are generous estimates.
import markup
import unicode
import unicode/wrapping
import ./glass
import ./shapes { Point, short }

// The width of a text whose size is 1.
pub fn measure(text: Str) -> F64 {
  var total: F64 = 0
  for c in text.chars {
    total += match c {
      ' ' | 'i' | 'j' | 'l' | '.' | ',' | '\'' => 0.33
      'f' | 'r' | 't' => 0.46
      'm' | 'w' | 'M' | 'W' | '@' | '%' | '…' | '—' => 1.05
      'A'..='Z' | '&' | '#' => 0.8
      '!'..='~' => 0.62
      else => 0.7 * F64(unicode.char_width(c))
    }
  }

  total
}

// Puts text on one line, with no marks that would turn the text around it backward.
pub fn plain(text: Str) -> Text {
  unicode
    .split_where(text, c => c.is_space() or c.is_unsafe_to_print())
    .filter(word => not word.is_empty())
    .join(" ")
}

// The longest start of `text` that fits in `room`, with no character cut in two.
fn start_that_fits(text: Str, room: F64) -> Str {
  var end = 0, used: F64 = 0
  for grapheme in unicode.graphemes(text) {
    used += measure(grapheme)
    if used > room and end > 0 { break }
    end += grapheme.size
  }

  text[..end]
}

// Cuts out the middle, since servers' names often differ only at their ends.
fn shortened(text: Str, room: F64) -> Text {
  if measure(text) <= room { return text }
  half = (room - measure("…")) / 2
  backward = unicode.graphemes(text).list().reversed()
  var start = text.size, used: F64 = 0
  for grapheme in backward {
    used += measure(grapheme)
    if used > half { break }
    start -= grapheme.size
  }

  "{start_that_fits(text, half)}…{text[start..]}"
}

// Breaks text at its spaces, or anywhere in a run that has none, as a Thai sentence may be.
pub fn wrap(text: Str, room: F64) -> List<Text> {
  var rows = List<Text>()
  for row in wrapping.at_spaces(plain(text), room, word => measure(word)) {
    var rest = row[..]
    while not rest.is_empty() {
      start = start_that_fits(rest, room + 0.001)
      rows.push(start)
      rest = rest[start.size..]
    }
  }

  rows
}

// Centers a line on `at`. To fit `room` it shrinks by up to a half, and after that it's shortened.
pub fn paint(text: Str, at: Point, size: F64, room: F64) -> Html {
  shown = shortened(plain(text), 2 * room / size)
  fitted = min(size, room / max(measure(shown), 1))
  "<text x='{short(at.x)}' y='{short(at.y + fitted * 0.34)}' font-size='{short(fitted)}' fill='{glass.lead}' stroke='none'>{shown}</text>"
}
