// Runs the command on each form of log, and on lines that it can't read.
import server/scenarios { CommandResult, read_file, run_command, write_file }
import ./commands { late, list_of, log, refusal, window_of, with_tool }
import ./samples { daily }
import ./viewer { summary_of }

test "no line is dropped in silence" with scenarios {
  with_tool(() => {
    damaged = "{log}\nhello?\n2026-04-13\n"
    expect run_command("", input: damaged)
      == refusal(1, "line 7: no time could be read (--skip-unreadable leaves such lines out)")
    skipping = run_command("--skip-unreadable", input: damaged)
    expect skipping.stderr
      == "still-dry: skipped 2 lines, starting with line 7: no time could be read\n"
    expect skipping.stdout == run_command("log").stdout
    expect run_command("--skip-unreadable", input: "hello?\n{log}").stderr
      == "still-dry: skipped 1 line, starting with line 1: no time could be read\n"
  })
}

test "lines that end in a carriage return alone aren't taken for one event" with scenarios {
  with_tool(() => {
    lines =
      each(log, "2026-04-01,Bo,hi\n2026-04-02,Bo", "time,name,text\n2026-04-01,Bo\n2026-04-02,Bo")
    expect run_command("", input: lines.replace("\n", "\r")) == refusal(
      1,
      "line 1: it has several events, with only carriage returns between them (--skip-unreadable leaves such lines out)",
    )

    // A progress bar's returns are only part of its words.
    expect run_command("", input: "2026-04-01 db 10%\r50%\r\r\n").stdout.contains("1 event from")
  })
}

test "a phone number on a message's second line isn't a visit" with scenarios {
  with_tool(() => {
    lines = """
      2026-04-10 09:00 Noi: hi
      2026-04-11 09:00 Noi: hi
      2026-04-12 09:00 Noi: call me on
      {each("66812345678", "91231012")} after six
      2026-04-13 09:00 Noi: hi
      """
    expect run_command("-o w.svg", input: lines)
      == refusal(1, "line 4: no time could be read (--skip-unreadable leaves such lines out)")
    expect read_file("w.svg") is none
  })
}

test "a Unix time has ten digits or thirteen, and is before 2100" with scenarios {
  with_tool(() => {
    lines = """
      1000000000 first
      4102444799.5 last
      1776071400123 milli
      999999999 nine
      0981234567 zero
      4102444800 late
      202604130900 twelve
      20260413090000 fourteen
      """
    drawn = run_command("--skip-unreadable", input: lines)
    expect drawn.exit_code == 0
    expect drawn.stderr
      == "still-dry: skipped 5 lines, starting with line 4: no time could be read\n"
    expect drawn.stdout.contains("3 events from 3 names.")
    expect summary_of(drawn.stdout, each("first", "last", "milli")).starts_with("1 event,")

    expect run_command("--time-format %s", input: "999999999 nine\n66812345678 eleven").stdout
      .contains("2 events from 2 names.")
  })
}

test "a syslog time's year isn't a commuter" with scenarios {
  with_tool(() => {
    stays = [("web-1 up", 10), ("web-2 sshd[71]: session opened", 3), ("<2024> up", 5)]
    expect list_of(daily("2024-12-29T09:00", stays, "%b %e %T %Y "), "--now 2025-01-07T09:00")
      == late("web-2", 7) + late("2024", 5)
  })
}

test "neither a level nor a bar is a commuter" with scenarios {
  with_tool(() => {
    svg = window_of("""
      2026-04-10 09:00 | Khun Lek | start
      2026-04-11 09:00 | Khun Lek | fix a | b
      2026-04-13 09:00:00 INFO db-1 up
      2026-04-13 09:00:00,123 - WARNING - db-2 slow
      2026-04-13 10:00:00 [ERROR] db-1: disk full
      2026-04-13 10:00:00 | DEBUG | db-2 | ok
      2026-04-13 11:00:00 INFO: db-1 up
      2026-04-13 11:00:00 <INFO> my real name
      """)
    expect svg.contains("8 events from 4 names. The elephant looks at Khun Lek.")
    expect summary_of(svg, "db-1").starts_with("3 events,")
    expect summary_of(svg, "db-2").starts_with("2 events,")
    expect summary_of(svg, "INFO").starts_with("1 event,")
    expect summary_of(svg, "Khun Lek").starts_with("2 events,")
    expect svg.contains(">“fix a | b”</text>")
  })
}

test "two names between tabs don't become their first word" with scenarios {
  with_tool(() => {
    stays = [
      ("Khun Lek\thi", 10),
      ("Khun Noi\thi", 3),
      ("INFO\tdb-1\tup", 4),
      ("<Auntie Som>\thi", 5),
      ("Mali see you soon", 6),
      ("Pim: one\ttwo", 7),
    ]
    lines = daily("2026-04-01T09:00", stays, "[%F %R]\t")
    expect list_of(lines)
      == late("Khun Noi", 7)
        + late("db-1", 6)
        + late("Auntie Som", 5)
        + late("Mali", 4)
        + late("Pim", 3)
  })
}

test "a tab after the time doesn't make each message a commuter" with scenarios {
  with_tool(() => {
    lines = daily("2026-04-01T09:00", [("api", 10), ("Khun Lek", 5)], "%F %R\t") + """
      2026-04-01 09:00\tNoi: hello there
      2026-04-02 09:00\tNoi: coffee?
      2026-04-03 09:00\tNoi: bye now
      """
    expect list_of(lines) == late("Noi", 7) + late("Khun Lek", 5)
  })
}

test "the scroll has the last words, though their column's title isn't known" with scenarios {
  with_tool(() => {
    rows = daily("2026-04-01T09:00", [("db-1,up", 10), ("db-2,up", 2)], "%F %R,")
    expect list_of("time,host,status\n{rows}2026-04-03 09:00,db-2,disk full, halting\n")
      == late("db-2", 7)
    expect viewer.title(viewer.only_group(read_file("w.svg") else "", "class='scroll'"))
      == "“disk full, halting”"
  })
}

test "a chat export is read with --chat and --time-format" with scenarios {
  with_tool(() => {
    chat = "1/4/2026 - Khun Bo: hi\n2/4/2026 - Khun Bo: bye\n13/4/2026 - Khun Ann: hi\n"
    expect run_command("--chat --time-format %d/%m/%Y", input: chat).stdout
      .contains("3 events from 2 names. The elephant looks at Khun Bo.")
  })
}

test "one name's events may come in seven forms" with scenarios {
  with_tool(() => {
    lines = """
      2026-04-01 09:00 Émile: hi
      [2026-04-02T16:00:00+07:00] <éMILE> hi
      1775206800 émile hi
      2026-04-04 09:00:00,000 - WARNING - ÉMILE slow
      Émile,2026-04-05 09:00,hi
      2026-04-06 09:00\tÉmile\thi
      1775552400000 | Émi\u{200b}le | hi
      {daily("2026-04-01T09:00", [("api up", 12)], "%F %R ")}
      """
    expect list_of(lines) == late("Émile", 5)
  })
}

test "a heading's best title wins, wherever its column is" with scenarios {
  with_tool(() => {
    lines = "host,Message,User,Timestamp\n"
      + daily("2026-04-01T09:00", [("", 10)], "db-1,ok,root,%F %R")
      + daily("2026-04-01T09:00", [("", 3)], `db-1,"done, thanks","Lee, Ann",%F %R`)
    expect list_of(lines) == late("Lee, Ann", 7)
  })
}

test "a row whose cells have slipped stops the run" with scenarios {
  with_tool(() => {
    write_file("table", "time,text,name\n2026-04-01 09:00,hi,Noi\n2026-04-02 09:00,yes, soon,Noi\n")
    expect run_command("table -o w.svg --overdue -") == refusal(
      1,
      "line 3: it has more cells than the heading, so its words may need quotes (--skip-unreadable leaves such lines out)",
    )
    expect read_file("w.svg") is none
  })
}

test "a chat may have a 12-hour clock, and a message of two lines" with scenarios {
  with_tool(() => {
    pattern = "%d/%m/%Y, 9:00 pm - "
    lines = daily("2026-04-01", [("Auntie Noi: note: coffee", 4)], pattern)
      + "and bring a bucket\n"
      + daily("2026-04-01", [("Khun Lek: hi", 10)], pattern)
    write_file("chat", lines)
    options = "--chat --time-format '%d/%m/%Y, %I:%M %p' --skip-unreadable"
    expect run_command("chat {options} -o w.svg --overdue -") == CommandResult {
      stdout: late("Auntie Noi", 6),
      stderr: "still-dry: skipped 1 line, starting with line 5: no time could be read\n",
    }
  })
}
