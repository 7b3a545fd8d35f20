test "blank lines and comments say nothing" {
  expect parse(each("", " \t", "#", "# same a b", "  #same a b", "\u{feff}# hello\r")) is none
}

test "a name is one word, or is in quotes or angle brackets" {
  expect parse(`same Noi  "Auntie Noi"	<ป้า "น้อย"> " <3 " #noi o"k`)
    == :same(["Noi", "Auntie Noi", `ป้า "น้อย"`, "<3", "#noi", `o"k`])
}

test "a name that's empty, left open or run into the next is refused" {
  name = each(`""`, "< >", "\u{200b}", `"Auntie Noi`, "<Auntie Noi", `"Auntie"Noi`, "<a><b>")
  expect parse("same Noi {name}") fails :bad_name
}

test "a line that fits no form is refused" {
  expect parse(each("Noi", "Same a b", "same: a b", "samea b")) fails :no_form
  expect parse(each("same", "same Noi", `same "Auntie Noi"`)) fails :bad_same
  expect parse(
    each("expect a 1h 2h", "expect Auntie Noi 1h", "expect a 1h #hourly")
  ) fails :bad_expect
  expect parse(each("same a b\rsame c d", "# mine\rsame a b")) fails :run_together
}

test "a mistake has its line's number, counting blank lines and comments" {
  expect read(["# mine", "", "same a"]) fails Mistake { line_number: 3, problem: :bad_same }
}

test "a name can't be on two same lines, in any place or spelling" {
  expect read([
    "same a b",
    "same c d",
    each("same A e", "same e B", "same b a", "same <d\u{200b}> e"),
  ]) fails Mistake { line_number: 3, problem: :second_same }
}

test "each name on a same line stands for the first" {
  found = read(["same Noi noi_w <Auntie Noi>", "same LEK lek"])
  expect found.commuter(each("NOI", "Noi_W", "auntie  noi")) == "Noi"
  expect found.commuter("Lek") == "LEK"
  expect found.commuter("Auntie") == "Auntie"
}

test "a span is from a second to 3650 days" {
  expect span("1s") == 1000
  expect span("090m") == 90 * minute
  expect span("24h") == day
  expect span(each("3650d", "87600h", "5256000m", "315360000s")) == 3650 * day
}

test "a span that's malformed or out of range is refused" {
  malformed = ["", "h", "24", "1.5h", "+1h", "-1h", "1H", "1w", "1ms", "1h30m", "1ช", `"1h"`]
  out_of_range = [
    "0s", "3651d", "87601h", "315360001s", "9223372036854775807d", "99999999999999999999s",
  ]
  expect parse("expect a {each(malformed[..] + out_of_range)}") fails :bad_span
}

test "a commuter is expected by any of their names, but only once" {
  expect read(["expect DB1 1h", "same db-1 db1"]).terms("DB-1").expected == hour
  lines: List<Text> = each(
    ["same db-1 db1", "expect db-1 1h", "expect DB1 2h"],
    ["expect db-1 1h", "", "expect DB1 1h", "same x db-1 db1"],
    ["expect db1 1h", "", "expect DB1 1h"],
  )
  expect read(lines) fails Mistake { line_number: 3, problem: :second_expect }
}

test "a leave runs from the start of one date to the end of another" {
  expect parse("away Mali 1970-01-02 1970-01-02") == :away("Mali", Leave { from: day, to: 2 * day })
  expect parse("away Mali 1970-01-01T08:00+07:00 1970-01-02T00:00")
    == :away("Mali", Leave { from: hour, to: day })
}

test "a leave needs two times of one word each, and has to begin before it ends" {
  expect parse(
    "away a {each("2026-04-11 2026-04-10", "2026-04-10T09:00 2026-04-10T09:00", "2026-04-20 2026-04-10")}"
  ) fails :backward_leave
  expect parse(
    "away a {each("", "2026-04-10", "2026-04-10 now", "now 9999-01-01", "20260410 20260420", "2026-04-10 09:00")}"
  ) fails :bad_time
  expect parse("away a 2026-04-10 09:00 2026-04-20") fails :bad_away
}

test "a commuter leaves at one time, or at the end of a date, and only once" {
  expect read(["left DB1 1970-01-01", "same db-1 db1"]).terms("db-1").left == day
  expect parse("left a 1970-01-01T01:00") == :left("a", hour)
  expect parse("left a {each("", "now", `"2026-04-13"`)}") fails :bad_time
  expect parse("left a 2026-04-13 09:00") fails :bad_left
  expect read(["left db1 2026-04-13", "left db-1 2026-04-13", "same db-1 db1"]) fails Mistake {
    line_number: 2,
    problem: :second_left,
  }
}

test "no text makes the reader panic" (text: Text) {
  _ = read([
    "{each("", "same ", "expect ", "expect a ", "left a ", "away a ", "away a 2026-04-13 ")}{text}",
  ]) catch _ {
    return
  }
}

// Names as a roster writes them, and as they're meant. No # in them begins a remark.
table Written | text: Str    | name: Str {
  word        | "Noi"        | "Noi"
  channel     | "#general"   | "#general"
  language    | "C#"         | "C#"
  hashes      | "##"         | "##"
  inches      | `5"`         | `5"`
  less        | "a<b"        | "a<b"
  quoted      | `"Room # 4"` | "Room # 4"
  angled      | `<5" # 6>`   | `5" # 6`
  hash        | `"#"`        | "#"
}

test "a line says the same with any remark as with none" (names: List<Written>, text: Text) {
  name = names.first() else :word
  (line, entry) = each(
    (
      "same a b {names.map(one => one.text).join(" ")}",
      Entry.same(["a", "b"] + names.map(one => Text(one.name))),
    ),
    ("expect {name.text} 1h", Entry.expected(name.name, hour)),
    ("away {name.text} 1970-01-01 1970-01-01", Entry.away(name.name, Leave { from: 0, to: day })),
    ("left {name.text} 1970-01-01", Entry.left(name.name, day)),
  )
  mark = each(" # ", "\t#\t", "\u{3000}#\u{a0}", " \u{200e}#\u{200b} ")

  // A carriage return would begin another line.
  remark = each(text.replace("\r", " "), `not "Nok`, "<3", `a" b> #`)
  expect parse(line) == entry
  expect parse("{line}{mark}{remark}") == entry
}

test "a line that's cut short by a remark is refused" {
  (start, rest) =
    each(("same a", "b"), ("expect", "1h"), ("expect a", "1h"), ("left", "1970-01-01"))
  expect parse("{start} # {rest}") fails _
}

expect parse("same a b # mine\rsame c d") fails :run_together
expect parse(`same a "b"# mine`) fails :bad_name
