test "any bytes can be had back from their text" (before: Text, bytes: List<u8>, after: Text) {
  line = concat([before, bytes, each("", "\u{10fde9}", " \u{10fd20},"), after])
  expect encode(decode(line)) == line
}

test "UTF-8 is spelled as it was written" (text: Text) {
  line = "{text}{each("", "\u{10fde9}")}"
  expect spell(decode(line)) == line
}
