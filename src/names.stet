// Says which spellings are one name.
import unicode
import ./lettering

// Two names have the same key if they differ only in case, in how an accent or a gap was typed, or
// in characters that can't be seen.
pub fn name_key(name: Str) -> Text {
  if name.bytes.all(byte => byte is '!'..='~') { return unicode.name_key(name) }
  unicode.name_key(lettering.plain(unicode.split_where(name, c => is_unseen(c)).join("")))
}

// Tag characters are seen, since they choose which flag is drawn.
fn is_unseen(c: Char) -> Bool {
  unicode.is_default_ignorable(c) and c is not '\u{e0020}'..='\u{e007f}'
}
