test "blank lines and comments say nothing" {
  expect parse(each("", " \t", "#", "# same a b", "  #same a b", "\u{feff}# hello\r")) is none
}

test "a name is one word, or is in quotes or angle brackets" {
  expect parse(`same Noi  "Auntie Noi"	<ป้า "น้อย"> " <3 " #noi o"k`)
    == :same(["Noi", "Auntie Noi", `ป้า "น้อย"`, "<3", "#noi", `o"k`])
}

test "a name that's empty, left open or run into the next is refused" {
  name = each(`""`, "< >", "\u{200b}", `"Auntie Noi`, "<Auntie Noi", `"Auntie"Noi`, "<a><b>")
  expect parse("same Noi {name}") fails :bad_name
}

test "a line that fits no form is refused" {
  expect parse(each("Noi", "Same a b", "same: a b", "samea b")) fails :no_form
  expect parse(each("same", "same Noi", `same "Auntie Noi"`)) fails :bad_same
  expect parse(each("same a b\rsame c d", "# mine\rsame a b")) fails :run_together
}

test "a mistake has its line's number, counting blank lines and comments" {
  expect read(["# mine", "", "same a"]) fails Mistake { line_number: 3, problem: :bad_same }
}

test "a name can't be on two same lines, in any place or spelling" {
  expect read([
    "same a b",
    "same c d",
    each("same A e", "same e B", "same b a", "same <d\u{200b}> e"),
  ]) fails Mistake { line_number: 3, problem: :second_same }
}

test "each name on a same line stands for the first" {
  found = read(["same Noi noi_w <Auntie Noi>", "same LEK lek"])
  expect found.commuter(each("NOI", "Noi_W", "auntie  noi")) == "Noi"
  expect found.commuter("Lek") == "LEK"
  expect found.commuter("Auntie") == "Auntie"
}

test "no text makes the reader panic" (keyword: Bool, text: Text) {
  _ = read([if keyword { "same {text}" } else { text }]) catch _ { return }
}
