// Runs the command for its streams, its refusals and --now. Each main_*.tests has another topic.
import zone
import server/scenarios {
  CommandResult, check_all_or_nothing, read_file, run_command, start_command, write_file,
}
import ./commands { earlier_list, log, refusal, window_of, with_tool }
import ./samples { beats }
import ./times { day }

test "a file and standard input give the same window, printed or saved" with scenarios {
  with_tool(() => {
    printed = run_command("log")
    expect printed.stdout.contains("5 events from 2 names. The elephant looks at Bo.")
    expect run_command("", input: log) == CommandResult { stdout: printed.stdout }
    expect run_command("log -o out.svg") == CommandResult {}
    expect read_file("out.svg") == printed.stdout
  })
}

test "each refusal has its message and exit code" with scenarios {
  with_tool(() => {
    expect run_command("", input: "\n") == refusal(1, "the log has no events")
    expect run_command("x") == refusal(2, "\"x\": no such file or folder")
    expect run_command("log --now soon")
      == refusal(2, "--now needs a time such as 2026-04-13T09:00, or \"now\"")
    expect run_command("log --now 2026-04-12")
      == refusal(2, "--now is before the log's last event, at 2026-04-13T00:00:00.000Z")
    expect run_command("log -o nowhere/out.svg").exit_code == 3
  })
}

test "whatever fails, a saved window is the old one or the new one" with scenarios {
  with_tool(() => check_all_or_nothing("log -o old.svg"))
}

test "--now moves the moment of judgment" with scenarios {
  with_tool(() => {
    steady = "1970-01-01 Ann\n1970-01-02 Ann\n"
    expect run_command("", input: steady).stdout.contains("looks at you.")
    expect run_command(each("--now 1970-01-09", "--now now"), input: steady).stdout
      .contains("looks at Ann.")
  })
}

test "--now takes only a number that's a Unix time" with scenarios {
  with_tool(() => {
    expect window_of(log, "--now {each("1776124800", "1776124800000")}")
      == window_of(log, "--now 2026-04-14")
    expect run_command("log --now {each("20260414090000", "66812345678", "4102444800")}")
      == refusal(2, "--now needs a time such as 2026-04-13T09:00, or \"now\"")
  })
}

test "--now now still refuses an event that's yet to come" with scenarios {
  with_tool(() => {
    lines = beats("2026-04-01T09:00", 3, day, "db-1 up") + "2099-01-01 09:00 db-1 up\n"
    expect run_command("--now now -o w.svg --overdue -", input: lines)
      == refusal(2, "--now is before the log's last event, at 2099-01-01T09:00:00.000Z")
  })
}

test "--now now takes a live log" with scenarios {
  with_tool(() => {
    write_file("late.txt", earlier_list)
    tool = start_command("--now now -o w.svg --overdue late.txt")
    tool.type_text("{Clock.now().seconds()} db-1 up\n")
    scenarios.wait(2s)
    tool.type_text("{Clock.now().seconds()} db-1 up\n")
    tool.close_input()
    expect (tool.wait_for_exit(10s), tool.stderr()) == (0, "")
    expect read_file("late.txt") == ""
  })
}

table Pause | length: Duration {
  moment    | 2s
  night     | 9h
  weekend   | 60h
}

type Pauses = List<Pause> where it.size <= 4

// The log stays open through one more pause after its last event.
test "a live log is judged as the same file would be when it ends" (pauses: Pauses) with scenarios {
  set_time_limit(120s)
  with_tool(() => {
    pattern = each("%s", "%b %e %T")
    tool = start_command("--now now -o live.svg")
    var lines = ""
    for pause in pauses + [Pause.night] {
      line = "{zone.format(pattern, Clock.now())} db-1 up\n"
      tool.type_text(line)
      lines.add(line)
      scenarios.wait(pause.length)
    }

    ended = Clock.now()
    tool.close_input()
    expect (tool.wait_for_exit(10s), tool.stderr()) == (0, "")
    expect read_file("live.svg") == window_of(lines, "--now {ended}")
  })
}
