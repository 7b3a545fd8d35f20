// Says which spellings are one name.
import codec
import unicode
import ./encodings
import ./lettering

// Two names have the same key if they differ only in case, in how an accent or a gap was typed, or
// in characters that can't be seen. A name that isn't UTF-8 shares its key only with the same
// bytes.
pub fn name_key(name: Str) -> Text {
  if not encodings.may_have_stand_ins(name) { return text_key(name) }
  bytes = encodings.encode(name)
  if bytes.utf8() is some(text) { return text_key(text) }

  // No other key has a NUL. With its bytes last, such a name stands in order by how it's shown.
  "{text_key(encodings.spell_bytes(bytes))}\u{0}{codec.hex(bytes)}"
}

fn text_key(name: Str) -> Text {
  if name.bytes.all(byte => byte is '!'..='~') { return unicode.name_key(name) }
  unicode.name_key(lettering.plain(unicode.split_where(name, c => is_unseen(c)).join("")))
}

// Tag characters are seen, since they choose which flag is drawn.
fn is_unseen(c: Char) -> Bool {
  unicode.is_default_ignorable(c) and c is not '\u{e0020}'..='\u{e007f}'
}
