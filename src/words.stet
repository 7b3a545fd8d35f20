// Trims and cuts the words of a line, be it a log's or a roster's.
import unicode

// Chat exports put invisible direction marks around their fields, and where two logs were joined, a
// line may begin with a byte-order mark.
pub fn tidy(text: Str) -> Str { unicode.trim_where(text, c => is_padding(c)) }

inline fn is_padding(c: Char) -> Bool { c.is_space() or c.is_unsafe_to_print() or c == '\u{feff}' }

// Returns the padding that starts the text, and the rest.
pub inline fn cut_gap(text: Str) -> (Str, Str) {
  unicode.split_prefix_where(text, c => is_padding(c))
}

// Returns the text up to the padding that ends it, and that padding.
pub inline fn cut_margin(text: Str) -> (Str, Str) {
  unicode.split_suffix_where(text, c => is_padding(c))
}

pub fn is_invisible(text: Str) -> Bool {
  text.chars.all(c => c.is_space() or c.is_unsafe_to_print() or unicode.is_default_ignorable(c))
}

// Returns the first word, and all that follows it.
pub inline fn cut_before_gap(text: Str) -> (Str, Str) {
  unicode.split_prefix_where(text, c => not c.is_space())
}

// Returns the first word, and the text from the next one on.
pub fn cut_word(text: Str) -> (Str, Str) {
  (word, rest) = cut_before_gap(text)
  (word, tidy(rest))
}

// Returns what's in the angle brackets or quotes that start the text, and what follows them.
pub fn cut_enclosed(text: Str) -> (Str, Str)? {
  if text.starts_with("<") and text[1..].cut('>') is (name, some(after)) { return (name, after) }
  if text.starts_with("\"") and text[1..].cut('"') is (name, some(after)) { return (name, after) }
  none
}
