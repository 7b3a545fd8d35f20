// Runs the command on names with invisible characters, or with bytes that aren't UTF-8.
import server/scenarios { read_file, run_command, write_file }
import ./commands { late, list_of, window_of, with_tool }
import ./samples { beats }
import ./times { hour }
import ./viewer { names_in }

// A line on each of so many days from that date in April. Unlike `beats`, it takes any bytes.
fn raw_lines(date: Int, days: Int, name_and_words: [u8]) -> List<u8> {
  List
    .filled_by(days, at => concat(["2026-04-{(date + at).zero_pad(2)} ", name_and_words, "\n"]))
    .join([])
}

test "an invisible character doesn't give someone a twin who has stopped coming" with scenarios {
  with_tool(() => {
    svg = window_of(
      beats("2026-04-01", 3, 24 * hour, "น้อย\u{200b} hi")
        + beats("2026-04-04", 9, 24 * hour, "น้อย hi")
    )
    expect svg.contains("12 events from 1 name. The elephant looks at you.")
  })
}

test "logs that each begin with a byte-order mark can be joined" with scenarios {
  with_tool(() => {
    expect window_of("\u{feff}2026-04-01 Ann\n\u{feff}2026-04-02 Ann\n")
      .contains("2 events from 1 name.")
  })
}

test "two Thai names in TIS-620 are two people" with scenarios {
  with_tool(() => {
    noi: List<u8> = [0xb9, 0xe9, 0xcd, 0xc2]
    mali: List<u8> = [0xc1, 0xd0, 0xc5, 0xd4]
    lines = raw_lines(1, 2, mali) + raw_lines(12, 2, noi)
    expect window_of(lines).contains(`2 names. The elephant looks at \xc1\xd0\xc5\xd4.</desc>`)
  })
}

test "names in Shift JIS or TIS-620 don't become one person" with scenarios {
  with_tool(() => {
    (stays, stops, listed) = each<(List<u8>, List<u8>, Str)>(
      ([0x83, 0x8c, 0x83, 0x49], [0x83, 0x8c, 0x83, 0x69], `\x83\x8c\x83i`),  // レオ and レナ
      ([0xaa, 0xc5, 0xb4, 0xd2], [0xaa, 0xc5, 0xb5, 0xd2], `\xaaŵ\xd2`),      // ชลดา and ชลตา
    )
    lines = raw_lines(1, 10, stays) + raw_lines(1, 3, stops)
    expect list_of(lines) == late(listed, 7)
    expect list_of(lines, roster: concat(["left ", stays, " 2026-04-30"])) == late(listed, 7)
    expect list_of(lines, roster: concat(["same ", stays, " ", stops])) == ""
  })
}

test "any byte tells two names apart, and no byte in the words does" with scenarios {
  with_tool(() => {
    high = List<u8>.filled_by(128, at => u8(128 + at))
    (before, after) = each(("", ""), ("Jos", ""), ("น้อย", "-1"))
    names = high.flat_map(byte => raw_lines(13, 1, concat([before, [byte], after])))
    expect window_of(names).contains("128 events from 128 names.")

    words = high.flat_map(byte => raw_lines(13, 1, concat(["น้อย ", before, [byte], after])))
    expect window_of(words + raw_lines(13, 1, "น้อย")).contains("129 events from 1 name.")
  })
}

// What a name's bytes may happen to look like. Most have a twin that UTF-8 names don't tell apart.
table Piece    | text: Str {
  nothing      | ""
  capital      | "I"
  small        | "i"
  accented     | "Ŵ"
  accented_low | "ŵ"
  decomposed   | "w\u{302}"
  soft_hyphen  | "\u{ad}"
  control      | "\u{84}"
  delete       | "\u{7f}"
  mark         | "\u{200e}"
  code         | `\xff`
  private      | "\u{10fdff}"
  last_private | "\u{10feff}"
}

type Pieces = List<Piece> where it.size <= 3

test "names that aren't UTF-8 are one person only if their bytes are the same" (
  pieces: Pieces,
  is_first: Bool,
) with scenarios {
  set_time_limit(120s)
  with_tool(() => {
    rest = pieces.map(piece => piece.text).join("")
    names = (Piece.all.map(piece => concat([piece.text])) + [[u8(0xff)]]).map(varied => {
      if is_first { concat([varied, rest, [u8(0xff)]]) } else { concat([[u8(0xff)], rest, varied]) }
    })

    // Each comes on two days, in two forms of line. The roster has one of them leave.
    lines = names.flat_map(name => concat(["2026-04-01 ", name, " hi\n2026-04-02,", name, "\n"]))
    list = list_of(lines, "--now 2026-04-09", roster: concat(["left ", names[1], " 2026-04-02"]))
    expect list.lines().size == names.size - 1
    svg = read_file("w.svg") else ""
    expect svg.contains("{2 * names.size} events from {names.size} names.")
  })
}

test "a gap in a name that isn't UTF-8 matches only the same gap" with scenarios {
  with_tool(() => {
    gaps = [" ", "  ", "\u{a0}", " \u{200b} ", " \u{10feff} "]
    lines = gaps.flat_map(gap => raw_lines(13, 1, concat(["<Jos", [u8(0xe9)], gap, "Lee>"])))
    expect window_of(lines).contains("5 events from 5 names.")
  })
}

test "a name that's UTF-8 matches as ever, whatever else is on its line" with scenarios {
  with_tool(() => {
    (before, after) =
      each((" ", " "), (" ", "\u{3000}"), (" <", ">"), (` "`, `"`), (",", ","), ("\t", "\t"))
    lines = ["Émile", "éMILE", "\u{200e}E\u{301}mile\u{ad}", "Émile\u{10feff}"].flat_map(name => {
      concat(["\u{feff}2026-04-13", before, name, after, [u8(0xe9)], "\n"])
    })

    expect window_of(lines).contains("4 events from 1 name.")
  })
}

test "a byte is painted as its code, but isn't the same as that code" with scenarios {
  with_tool(() => {
    byte: List<u8> = [0xe9]
    stopped = raw_lines(1, 3, concat(["Jos", byte, " น้อย", byte, "\u{10fde9}"]))
    expect list_of(raw_lines(1, 10, each(`Jos\xe9`, "Jos\u{10fde9}")) + stopped)
      == late(`Jos\xe9`, 7)

    // The window is just as it would be with the codes written out.
    lek = raw_lines(1, 10, "Lek")
    expect list_of(lek + stopped) == late(`Jos\xe9`, 7)
    expect read_file("w.svg") == window_of(lek + raw_lines(1, 3, "Jos\\xe9 น้อย\\xe9\u{10fde9}"))
  })
}

test "a roster's name matches one in the log that isn't UTF-8" with scenarios {
  with_tool(() => {
    jose = concat(["Jos", [u8(0xe9)]])
    write_file("raw", raw_lines(1, 1, jose))
    write_file("roster", concat(["same Pepe ", jose]))
    expect names_in(run_command("raw --roster roster").stdout) == ["Pepe"]
  })
}
