// Runs the command with each kind of roster line, and with a roster's mistakes.
import server/scenarios { read_file, run_command, write_file }
import ./commands { late, list_of, log, refusal, window_of, with_tool }
import ./samples { beats, daily }
import ./times { day, hour }
import ./viewer { look_of, names_in, summary_of }

test "an empty roster changes nothing" with scenarios {
  with_tool(() => {
    expect window_of(log, roster: each("", "\n# nobody yet\r\n\n")) == window_of(log)
  })
}

test "a friend who changed her name leaves no ghost" with scenarios {
  with_tool(() => {
    lines = beats("2026-04-01", 3, day, "Noi hello")
      + "2026-04-04 00:00 <Auntie Noi> hello\n2026-04-05 00:00 noi_w new phone\n"
      + beats("2026-04-01", 8, day, "Lek hello")
    svg = window_of(lines, roster: `same "Khun Noi" noi <Auntie Noi> NOI_W`)
    expect names_in(svg) == ["Khun Noi", "Lek"]
    expect summary_of(svg, "Khun Noi").starts_with("5 events, usually back within 24 hours,")
    expect summary_of(svg, "Lek").starts_with("8 events,")
    expect look_of(svg, "Khun Noi") == "drying"
    expect svg.contains("looks at Khun Noi.") and svg.contains(">“new phone”</text>")
  })
}

test "what's expected takes a habit's place, be it longer or shorter" with scenarios {
  with_tool(() => {
    lines = beats("2026-04-13", 7, hour, "Ann ok") + beats("2026-04-11T08:14", 3, day, "Bo hi")
    svg = window_of(lines, "--now 2026-04-13T09:00", roster: "expect Ann 7200s\nexpect Bo 30m\n")
    expect summary_of(svg, "Ann").starts_with("7 events, expected every 2 hours, last seen 13 Apr")
    expect (look_of(svg, "Ann"), look_of(svg, "Bo")) == ("drenched", "drying")
    expect svg.contains("looks at Bo.")
    expect svg.contains(">Bo · quiet for 46 minutes, expected every 30 minutes</text>")
  })
}

test "a backup that never ran is drawn, and can take the elephant's eye" with scenarios {
  with_tool(() => {
    lines = beats("2026-04-10", 5, day, "web ok") + "2026-04-10 12:00 cron ran\n"
    svg = window_of(lines, roster: "expect backup 24h\nexpect cron 2d\nexpect audit 7d\n")
    expect names_in(svg) == ["audit", "backup", "cron", "web"]
    expect names_in(svg).map(name => Text(look_of(svg, name)))
      == ["pale", "drying from pale", "drying", "drenched"]
    expect svg.contains("<title>audit: 0 events, expected every 7 days, never seen</title>")
    expect svg.contains("looks at backup.") and svg.contains(">(never seen)</text>")
    expect svg.contains(">backup · quiet for 4 days, expected every 24 hours</text>")
  })
}

test "an empty log is refused, whoever is expected" with scenarios {
  with_tool(() => {
    write_file("roster", "expect backup 24h\n")
    expect run_command("--roster roster {each("", "--now now")}", input: "\n")
      == refusal(1, "the log has no events")
  })
}

const malis_leaves = "away Mali 2026-04-03 2026-04-09\naway mali 2026-04-08T00:00 2026-04-11\n"

test "excused time counts neither toward drying nor toward who is most overdue" with scenarios {
  with_tool(() => {
    svg = window_of(
      daily("2026-04-01", [
        ("Mali hello", 5),
        ("Pim hello", 3),
        ("Dao hello", 9),
        ("Lek hello", 13),
      ]),
      "--now 2026-04-13T12:00",
      roster: "{malis_leaves}away Pim 2026-04-06 2026-04-20\n",
    )
    expect look_of(svg, "Mali") == "drenched"
    expect look_of(svg, each("Pim", "Dao")) == "drying"
    expect svg.contains("looks at Dao.")
    expect svg.contains(">Dao · quiet for 5 days, usually back within 24 hours</text>")
  })
}

test "whoever stays away after their leave dries, and the scroll says what was excused"
    with scenarios {
  with_tool(() => {
    svg = window_of(
      daily("2026-04-01", [("Mali hello", 5), ("Lek hello", 13)]),
      "--now 2026-04-14",
      roster: malis_leaves,
    )
    expect look_of(svg, "Mali") == "drying" and svg.contains("looks at Mali.")
    expect svg.contains(">Mali · quiet for 9 days (7 days excused), usually back within 24 hours<")
  })
}

test "a retired server doesn't hold the elephant's eye, unless it came back" with scenarios {
  with_tool(() => {
    lines = [("old-1", 3), ("old-2", 4), ("web-3", 7), ("db-1", 10)].map(
      ((name, count)) => beats("2026-04-13", count, hour, "{name} ok")
    )
    roster = """
      # retired
      left old-1 2026-04-13
      left OLD-2 2026-04-13T03:00
      expect old-2 10m

      left web-3 2026-04-13T05:59
      left db-1 2026-04-30
      left old-9 2026-01-01
      """
    svg = window_of(lines.join(""), roster: roster)
    expect names_in(svg) == ["db-1", "old-1", "old-2", "web-3"]
    expect names_in(svg).map(name => Text(look_of(svg, name)))
      == ["drenched", "pale", "pale", "drying"]
    expect names_in(svg).map(name => summary_of(svg, name).ends_with(" UTC, has left"))
      == [true, true, true, false]
    expect svg.contains("looks at web-3.")
  })
}

test "a server that's named in a remark is still missed" with scenarios {
  with_tool(() => {
    lines = beats("2026-04-01T09:00", 5, day, "db-1 up")
      + beats("2026-04-06T09:00", 5, day, "db1 up")
      + beats("2026-04-01T09:00", 3, day, "db-2 up")
    expect list_of(lines, roster: "same db-1 db1 # not db-2\n") == late("db-2", 7)
  })
}

test "any roster line may have a remark, and a name may still have a #" with scenarios {
  with_tool(() => {
    lines = daily("2026-04-01", [
      ("api hello", 10),
      ("#general hello", 3),
      ("Mali hello", 3),
      ("old-1 hello", 3),
    ]) + beats("2026-04-04", 2, day, "#gen up")
    roster = """
      same #general #gen # renamed, says "Mali
      expect "Room # 4" 2d # the door
      away Mali 2026-04-04 2026-04-06\t#\tholiday
      left old-1 2026-04-03 #
      """
    expect list_of(lines, roster: roster) == """
      #general · quiet for 5 days, usually back within 24 hours
      Room # 4 · quiet for 9 days, expected every 2 days
      Mali · quiet for 7 days (3 days excused), usually back within 24 hours\n
      """
  })
}

test "a roster that's missing or has a mistake stops the run" with scenarios {
  with_tool(() => {
    write_file("roster", "same Ann Anna\n\nsame Annie ANN\n")
    options = "log -o w.svg {each("", "--skip-unreadable")}"
    expect run_command("{options} --roster roster")
      == refusal(2, "roster line 3: a name is already on another same line")
    expect run_command("{options} --roster x")
      == refusal(2, "the roster can't be read: \"x\": no such file or folder")
    expect read_file("w.svg") is none
  })
}

test "a second expect is refused, even with --skip-unreadable" with scenarios {
  with_tool(() => {
    write_file("roster", "# the rack\nsame db-1 db1\nexpect db-1 1h\nexpect DB1 2h\n")
    lines = beats("2026-04-13", 3, hour, "db-1 ok")
    expect run_command("--roster roster --skip-unreadable -o w.svg", input: lines)
      == refusal(2, "roster line 4: this commuter already has an expect line")
    expect read_file("w.svg") is none
  })
}

test "a remark doesn't complete a roster's line" with scenarios {
  with_tool(() => {
    write_file("roster", "same Noi # Nok\n")
    expect run_command("log --roster roster -o w.svg --overdue -")
      == refusal(2, "roster line 1: the form is: same NAME NAME…")
  })
}
