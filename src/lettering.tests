expect plain(" a\tb \u{202e}c\u{0} ") == "a b c"
expect shortened("Noi", 5) == "Noi"
expect shortened("web-cluster-07", 6) == "web…r-07"
expect wrap("one two three", 5) == ["one two", "three"]
expect wrap("น้ำน้ำน้ำ", 1.5) == ["น้ำ", "น้ำ", "น้ำ"]

test "wrapping loses nothing but spaces, and every row fits" (words: List<Text>) {
  text = words.join(" ")
  rows = wrap(text, 6)
  expect rows.join("").replace(" ", "") == plain(text).replace(" ", "")
  for row in rows {
    expect measure(row) < 6.01 or unicode.grapheme_count(row) == 1
  }
}
