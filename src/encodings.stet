// Carries bytes that aren't UTF-8 through text, so that a name's own bytes can be had back.
//
// Each is kept as a stand-in, which is a character for private use. No rule takes one for a gap or
// a letter. Whatever shows a name or some words has to `spell` them.

const first_stand_in = 0x10fd00

fn stand_in(byte: u8) -> Char {
  Char.of(u32(first_stand_in + Int(byte))) else panic("each stand-in is a character")
}

// In UTF-8, every stand-in begins with this byte.
pub fn may_have_stand_ins(bytes: [u8]) -> Bool { bytes.has(0xf4) }

// Text that really has such characters is carried as bytes too, so that it can't pass for others.
fn as_is(bytes: [u8]) -> Str? {
  if may_have_stand_ins(bytes) { none } else { bytes.utf8() }
}

// A line is decoded a word at a time, so that a bad byte in the words doesn't change the name.
pub fn decode(line: [u8]) -> Text {
  if as_is(line) is some(text) { return text }
  var decoded = "", start = 0, at = 0
  decoded.reserve(4 * line.size)
  while at < line.size {
    (c, size) = line.decode_char(at) else ('\u{fffd}', 1)
    if c.is_space() or c is ',' | ':' | '"' | '<' | '>' {
      add_word(edit decoded, line[start..at])
      decoded.push_char(c)
      start = at + size
    }

    at += size
  }

  add_word(edit decoded, line[start..])
  decoded
}

// In a word of another encoding, bytes may form a control character by chance, which would be
// trimmed off a name. So only its printable ASCII is left as it is.
fn add_word(edit decoded: Text, word: [u8]) {
  if as_is(word) is some(text) { return decoded.add(text) }
  for byte in word {
    decoded.push_char(if byte is '!'..='~' { Char(byte) } else { stand_in(byte) })
  }
}

// Returns the bytes that were decoded as `text`.
pub fn encode(text: Str) -> List<u8> {
  var bytes = List<u8>(), at = 0
  bytes.reserve(text.size)
  for c in text.chars {
    if u8.of(Int(c) - first_stand_in) is some(byte) {
      bytes.push(byte)
    } else {
      bytes.extend(text.bytes[at..at + c.utf8_size()])
    }

    at += c.utf8_size()
  }

  bytes
}

// Gives decoded text as it's shown.
pub fn spell(text: Str) -> Text { spell_bytes(encode(text)) }

const hex_digits = "0123456789abcdef"

// Gives each byte that isn't UTF-8 as its code, such as \xe9.
pub fn spell_bytes(bytes: [u8]) -> Text {
  var spelled = "", at = 0
  spelled.reserve(4 * bytes.size)
  while at < bytes.size {
    if bytes.decode_char(at) is some((c, size)) {
      spelled.push_char(c)
      at += size
    } else {
      spelled.add(`\x`)
      for digit in [bytes[at] / 16, bytes[at] % 16] { spelled.push_char(Char(hex_digits[digit])) }
      at += 1
    }
  }

  spelled
}
