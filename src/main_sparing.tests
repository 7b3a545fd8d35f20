// Tries to make the command overwrite the log, the roster or its own window.
import server/scenarios { CommandResult, read_file, run_command, write_file }
import ./commands { db_is_late, late, log, rack, refusal, with_tool }
import ./samples { daily }

test "the log is never overwritten" with scenarios {
  with_tool(() => {
    expect run_command("log -o ./log") == refusal(2, "--out is the log itself")
    expect read_file("log") == log
  })
}

test "a log that's piped in isn't overwritten" with scenarios {
  with_tool(() => {
    expect run_command("-o log", input: log)
      == refusal(2, "--out isn't a window, and may be the log that's piped in")
    expect read_file("log") == log
  })
}

test "the roster is never overwritten" with scenarios {
  with_tool(() => {
    roster = each("same Ann Anna\n", "")
    write_file("roster", roster)
    expect run_command("log --roster roster -o ./roster")
      == refusal(2, "--out is the roster itself")
    expect read_file("roster") == roster
  })
}

test "the list overwrites neither the log nor the roster" with scenarios {
  with_tool(() => {
    write_file("roster", "same Ann Anna\n")
    expect run_command("log --overdue ./log") == refusal(2, "--overdue is the log itself")
    expect run_command("--overdue log", input: log)
      == refusal(2, "--overdue may be the log that's piped in")
    expect run_command("log --roster roster --overdue ./roster")
      == refusal(2, "--overdue is the roster itself")
    expect read_file("log") == log and read_file("roster") == "same Ann Anna\n"
  })
}

test "a piped log that quotes a list isn't taken for one" with scenarios {
  with_tool(() => {
    (lines, options) = each(
      ("2026-04-13 {db_is_late}", ""),
      ("bot,2026-04-13,{db_is_late}", ""),
      ("13/4/2026 - Night Bot: {db_is_late}", "--chat --time-format %d/%m/%Y"),
      ("{db_is_late}{rack()}", "--skip-unreadable"),
    )
    write_file("quoting", lines)
    expect run_command("{options} --overdue quoting", input: lines)
      == refusal(2, "--overdue may be the log that's piped in")
    expect read_file("quoting") == lines
  })
}

fn two_servers() -> Text {
  daily("2026-04-01T09:00", [("db-1 up", 10), ("db-2 up", 3)], "%F %R ")
}

test "with a piped log, nothing is written if either output may be that log" with scenarios {
  with_tool(() => {
    (options, contents, message) = each(
      ("-o kept", "not a window\n", "--out isn't a window, and may be the log that's piped in"),
      (
        "-o w.svg --overdue kept",
        late("2026-04-13 standup", 3),
        "--overdue may be the log that's piped in",
      ),
    )
    write_file("kept", contents)
    expect run_command(options, input: two_servers()) == refusal(2, message)
    expect read_file("kept") == contents and read_file("w.svg") is none
  })
}

// These lines are on users' disks, so they have to be known even if the list is reworded.
test "with a piped log, each kind of line that a list has had may be replaced" with scenarios {
  with_tool(() => {
    earlier = """
      backup · quiet for 12 days, expected every 2 days
      Mali · quiet for 9 days (7 days excused), usually back within 24 hours\n
      """
    write_file("late.txt", earlier)
    expect run_command("-o w.svg --overdue late.txt", input: two_servers()) == CommandResult {}
    expect read_file("late.txt") == late("db-2", 7)
  })
}

test "no window is saved if the list would overwrite the roster" with scenarios {
  with_tool(() => {
    write_file("rack", two_servers())
    write_file("roster", "expect db-2 24h\n")
    expect run_command("rack --roster roster -o w.svg --overdue ./roster")
      == refusal(2, "--overdue is the roster itself")
    expect read_file("roster") == "expect db-2 24h\n" and read_file("w.svg") is none
  })
}

test "the list and the window can't go to one place" with scenarios {
  with_tool(() => {
    write_file("rack", rack())
    for options in ["-", "- -o -", "- -o /dev/stdout", "/dev/stdout", "/dev/fd/1"] {
      expect run_command("rack --overdue {options}")
        == refusal(2, "--overdue - needs -o to save the window in a file")
    }

    for out in ["w.svg", "old.svg"] {
      expect run_command("rack -o {out} --overdue ./{out}")
        == refusal(2, "--overdue and --out are the same file")
    }

    expect read_file("w.svg") is none and read_file("old.svg") == "old"
  })
}
