// These tests run the real main on a simulated machine.
import zone
import server/scenarios {
  CommandResult, check_all_or_nothing, read_file, run_command, start_command, write_file,
}
import ./commands { db_is_late, earlier_list, list_of, log, rack, refusal, window_of, with_tool }
import ./samples { beats, daily }
import ./times { day, hour }

test "a file and standard input give the same window, printed or saved" with scenarios {
  with_tool(() => {
    printed = run_command("log")
    expect printed.stdout.contains("5 events from 2 names. The elephant looks at Bo.")
    expect run_command("", input: log) == CommandResult { stdout: printed.stdout }
    expect run_command("log -o out.svg") == CommandResult {}
    expect read_file("out.svg") == printed.stdout
  })
}

test "--now moves the moment of judgment" with scenarios {
  with_tool(() => {
    steady = "1970-01-01 Ann\n1970-01-02 Ann\n"
    expect run_command("", input: steady).stdout.contains("looks at you.")
    expect run_command(each("--now 1970-01-09", "--now now"), input: steady).stdout
      .contains("looks at Ann.")
  })
}

test "each refusal has its message and exit code" with scenarios {
  with_tool(() => {
    expect run_command("", input: "\n") == refusal(1, "the log has no events")
    expect run_command("x") == refusal(2, "\"x\": no such file or folder")
    expect run_command("log --now soon")
      == refusal(2, "--now needs a time such as 2026-04-13T09:00, or \"now\"")
    expect run_command("log --now 2026-04-12")
      == refusal(2, "--now is before the log's last event, at 2026-04-13T00:00:00.000Z")
    expect run_command("log -o nowhere/out.svg").exit_code == 3
  })
}

test "the log is never overwritten" with scenarios {
  with_tool(() => {
    expect run_command("log -o ./log") == refusal(2, "--out is the log itself")
    expect read_file("log") == log
  })
}

test "a log that's piped in isn't overwritten" with scenarios {
  with_tool(() => {
    expect run_command("-o log", input: log)
      == refusal(2, "--out isn't a window, and may be the log that's piped in")
    expect read_file("log") == log
  })
}

test "whatever fails, a saved window is the old one or the new one" with scenarios {
  with_tool(() => check_all_or_nothing("log -o old.svg"))
}

test "--now takes only a number that's a Unix time" with scenarios {
  with_tool(() => {
    expect window_of(log, "--now {each("1776124800", "1776124800000")}")
      == window_of(log, "--now 2026-04-14")
    expect run_command("log --now {each("20260414090000", "66812345678", "4102444800")}")
      == refusal(2, "--now needs a time such as 2026-04-13T09:00, or \"now\"")
  })
}

test "the roster is never overwritten" with scenarios {
  with_tool(() => {
    roster = each("same Ann Anna\n", "")
    write_file("roster", roster)
    expect run_command("log --roster roster -o ./roster")
      == refusal(2, "--out is the roster itself")
    expect read_file("roster") == roster
  })
}

test "whoever has missed the most habits is listed first" with scenarios {
  with_tool(() => {
    lines = beats("2026-04-13", 25, hour, "api ok")
      + beats("2026-04-13", 4, 4 * hour, "backup ok")
      + beats("2026-04-13", 11, 2 * hour, "db-1 ok")
      + "2026-04-13 01:00 guest ok\n"
      + beats("2026-04-13", 20, hour, "web-3 ok")
    expect list_of(lines) == """
      web-3 · quiet for 5 hours, usually back within 60 minutes
      backup · quiet for 12 hours, usually back within 4 hours
      db-1 · quiet for 4 hours, usually back within 2 hours\n
      """
  })
}

test "those who tie are listed in the order in which they stand" with scenarios {
  with_tool(() => {
    lines = beats("2026-04-13", 5, 2 * hour, "Chai ok")
      + beats("2026-04-13", 12, hour, "bo ok")
      + beats("2026-04-13", 3, 4 * hour, "Ann ok")
    expect list_of(lines, "--now 2026-04-13T14:00") == """
      bo · quiet for 3 hours, usually back within 60 minutes
      Chai · quiet for 6 hours, usually back within 2 hours\n
      """
  })
}

test "the list follows the roster" with scenarios {
  with_tool(() => {
    chat = daily("2026-04-13", [("Lek ok", 13), ("Mali ok", 4), ("Noi ok", 6), ("Pim ok", 3)])
      + beats("2026-04-19", 4, day, "noi_w ok")
    roster = """
      same "Khun Noi" Noi noi_w
      expect backup 2d
      away Mali 2026-04-17 2026-04-23
      left Pim 2026-04-15
      """
    expect list_of(chat, roster: roster) == """
      backup · quiet for 12 days, expected every 2 days
      Khun Noi · quiet for 3 days, usually back within 24 hours
      Mali · quiet for 9 days (7 days excused), usually back within 24 hours\n
      """
  })
}

test "a listed name is whole, and isn't escaped" with scenarios {
  with_tool(() => {
    name =
      "Som & Sons nightly reconciliation worker for the northern warehouse in Chiang Mai, number 12"
    lines = beats("2026-04-13", 4, hour, "<{name}> ok") + beats("2026-04-13", 9, hour, "api ok")
    expect list_of(lines) == "{name} · quiet for 5 hours, usually back within 60 minutes\n"
  })
}

test "a new list replaces the last one, even if it's empty" with scenarios {
  with_tool(() => {
    (api_beats, list) = each((7, db_is_late), (4, ""))
    write_file("rack", rack(api_beats))
    write_file("late.txt", earlier_list)
    expect run_command("rack -o w.svg --overdue late.txt") == CommandResult {}
    expect read_file("w.svg") == run_command("rack").stdout
    expect read_file("late.txt") == list
  })
}

test "the window can be printed while the list is saved" with scenarios {
  with_tool(() => {
    expect run_command("--overdue late.txt", input: rack()) == run_command("", input: rack())
    expect read_file("late.txt") == db_is_late
  })
}

test "a piped log's list can be printed while its window is saved" with scenarios {
  with_tool(() => {
    expect run_command("-o w.svg --overdue -", input: rack())
      == CommandResult { stdout: db_is_late }
    expect read_file("w.svg") == run_command("", input: rack()).stdout
  })
}

test "the list and the window can't go to one place" with scenarios {
  with_tool(() => {
    write_file("rack", rack())
    for options in ["-", "- -o -", "- -o /dev/stdout", "/dev/stdout", "/dev/fd/1"] {
      expect run_command("rack --overdue {options}")
        == refusal(2, "--overdue - needs -o to save the window in a file")
    }

    for out in ["w.svg", "old.svg"] {
      expect run_command("rack -o {out} --overdue ./{out}")
        == refusal(2, "--overdue and --out are the same file")
    }

    expect read_file("w.svg") is none and read_file("old.svg") == "old"
  })
}

test "a run that's refused gives no list, and leaves an earlier one" with scenarios {
  with_tool(() => {
    write_file("damaged", rack() + "no time here\n")
    write_file("empty", "")
    write_file("late.txt", earlier_list)
    (options, exit_code) = each(
      ("damaged", 1),
      ("empty", 1),
      ("missing", 2),
      ("log --roster damaged", 2),
      ("log --now 2026-04-01", 2),
      ("log --unknown", 2),
    )
    refused = run_command("{options} -o w.svg --overdue {each("-", "late.txt")}")
    expect refused.exit_code == exit_code and refused.stdout == ""
    expect read_file("w.svg") is none and read_file("late.txt") == earlier_list
  })
}

test "a list that can't be written is named, and doesn't cost the window" with scenarios {
  with_tool(() => {
    expect run_command("log -o w.svg --overdue nowhere/late.txt")
      == refusal(3, "the list can't be written: \"nowhere/late.txt\": no such file or folder")
    expect read_file("w.svg") == run_command("log").stdout
  })
}

test "a window that can't be written leaves the earlier list" with scenarios {
  with_tool(() => {
    write_file("late.txt", earlier_list)
    expect run_command("log -o nowhere/w.svg --overdue late.txt").exit_code == 3
    expect read_file("late.txt") == earlier_list
  })
}

test "whatever fails, a saved list is the old one or the new one" with scenarios {
  with_tool(() => {
    write_file("late.txt", earlier_list)
    check_all_or_nothing("log --overdue late.txt")
  })
}

test "the list overwrites neither the log nor the roster" with scenarios {
  with_tool(() => {
    write_file("roster", "same Ann Anna\n")
    expect run_command("log --overdue ./log") == refusal(2, "--overdue is the log itself")
    expect run_command("--overdue log", input: log)
      == refusal(2, "--overdue may be the log that's piped in")
    expect run_command("log --roster roster --overdue ./roster")
      == refusal(2, "--overdue is the roster itself")
    expect read_file("log") == log and read_file("roster") == "same Ann Anna\n"
  })
}

test "with a piped log, each night's list replaces the last" with scenarios {
  with_tool(() => {
    name = each("old-1", "#general", "1776071400", "a,b")
    write_file("late.txt", earlier_list.replace("old-1", name))
    for (api_beats, list) in [(7, db_is_late), (4, ""), (7, db_is_late)] {
      lines = rack(api_beats)
      expect window_of(lines, "--overdue late.txt") == run_command("", input: lines).stdout
      expect read_file("late.txt") == list
    }
  })
}

test "a piped log that quotes a list isn't taken for one" with scenarios {
  with_tool(() => {
    (lines, options) = each(
      ("2026-04-13 {db_is_late}", ""),
      ("bot,2026-04-13,{db_is_late}", ""),
      ("13/4/2026 - Night Bot: {db_is_late}", "--chat --time-format %d/%m/%Y"),
      ("{db_is_late}{rack()}", "--skip-unreadable"),
    )
    write_file("quoting", lines)
    expect run_command("{options} --overdue quoting", input: lines)
      == refusal(2, "--overdue may be the log that's piped in")
    expect read_file("quoting") == lines
  })
}

test "--now now takes a live log" with scenarios {
  with_tool(() => {
    write_file("late.txt", earlier_list)
    tool = start_command("--now now -o w.svg --overdue late.txt")
    tool.type_text("{Clock.now().seconds()} db-1 up\n")
    scenarios.wait(2s)
    tool.type_text("{Clock.now().seconds()} db-1 up\n")
    tool.close_input()
    expect (tool.wait_for_exit(10s), tool.stderr()) == (0, "")
    expect read_file("late.txt") == ""
  })
}

test "--now now still refuses an event that's yet to come" with scenarios {
  with_tool(() => {
    lines = beats("2026-04-01T09:00", 3, day, "db-1 up") + "2099-01-01 09:00 db-1 up\n"
    expect run_command("--now now -o w.svg --overdue -", input: lines)
      == refusal(2, "--now is before the log's last event, at 2099-01-01T09:00:00.000Z")
  })
}

table Pause | length: Duration {
  moment    | 2s
  night     | 9h
  weekend   | 60h
}

type Pauses = List<Pause> where it.size <= 4

// The log stays open through one more pause after its last event.
test "a live log is judged as the same file would be when it ends" (pauses: Pauses) with scenarios {
  set_time_limit(120s)
  with_tool(() => {
    pattern = each("%s", "%b %e %T")
    tool = start_command("--now now -o live.svg")
    var lines = ""
    for pause in pauses + [Pause.night] {
      line = "{zone.format(pattern, Clock.now())} db-1 up\n"
      tool.type_text(line)
      lines.add(line)
      scenarios.wait(pause.length)
    }

    ended = Clock.now()
    tool.close_input()
    expect (tool.wait_for_exit(10s), tool.stderr()) == (0, "")
    expect read_file("live.svg") == window_of(lines, "--now {ended}")
  })
}
