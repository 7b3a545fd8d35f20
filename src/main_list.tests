// Runs the command with --overdue, and reads the list.
import server/scenarios { CommandResult, check_all_or_nothing, read_file, run_command, write_file }
import ./commands { db_is_late, earlier_list, list_of, rack, refusal, window_of, with_tool }
import ./samples { beats, daily }
import ./times { day, hour }

test "whoever has missed the most habits is listed first" with scenarios {
  with_tool(() => {
    lines = beats("2026-04-13", 25, hour, "api ok")
      + beats("2026-04-13", 4, 4 * hour, "backup ok")
      + beats("2026-04-13", 11, 2 * hour, "db-1 ok")
      + "2026-04-13 01:00 guest ok\n"
      + beats("2026-04-13", 20, hour, "web-3 ok")
    expect list_of(lines) == """
      web-3 · quiet for 5 hours, usually back within 60 minutes
      backup · quiet for 12 hours, usually back within 4 hours
      db-1 · quiet for 4 hours, usually back within 2 hours\n
      """
  })
}

test "those who tie are listed in the order in which they stand" with scenarios {
  with_tool(() => {
    lines = beats("2026-04-13", 5, 2 * hour, "Chai ok")
      + beats("2026-04-13", 12, hour, "bo ok")
      + beats("2026-04-13", 3, 4 * hour, "Ann ok")
    expect list_of(lines, "--now 2026-04-13T14:00") == """
      bo · quiet for 3 hours, usually back within 60 minutes
      Chai · quiet for 6 hours, usually back within 2 hours\n
      """
  })
}

test "the list follows the roster" with scenarios {
  with_tool(() => {
    chat = daily("2026-04-13", [("Lek ok", 13), ("Mali ok", 4), ("Noi ok", 6), ("Pim ok", 3)])
      + beats("2026-04-19", 4, day, "noi_w ok")
    roster = """
      same "Khun Noi" Noi noi_w
      expect backup 2d
      away Mali 2026-04-17 2026-04-23
      left Pim 2026-04-15
      """
    expect list_of(chat, roster: roster) == """
      backup · quiet for 12 days, expected every 2 days
      Khun Noi · quiet for 3 days, usually back within 24 hours
      Mali · quiet for 9 days (7 days excused), usually back within 24 hours\n
      """
  })
}

test "a listed name is whole, and isn't escaped" with scenarios {
  with_tool(() => {
    name =
      "Som & Sons nightly reconciliation worker for the northern warehouse in Chiang Mai, number 12"
    lines = beats("2026-04-13", 4, hour, "<{name}> ok") + beats("2026-04-13", 9, hour, "api ok")
    expect list_of(lines) == "{name} · quiet for 5 hours, usually back within 60 minutes\n"
  })
}

test "a new list replaces the last one, even if it's empty" with scenarios {
  with_tool(() => {
    (api_beats, list) = each((7, db_is_late), (4, ""))
    write_file("rack", rack(api_beats))
    write_file("late.txt", earlier_list)
    expect run_command("rack -o w.svg --overdue late.txt") == CommandResult {}
    expect read_file("w.svg") == run_command("rack").stdout
    expect read_file("late.txt") == list
  })
}

test "the window can be printed while the list is saved" with scenarios {
  with_tool(() => {
    expect run_command("--overdue late.txt", input: rack()) == run_command("", input: rack())
    expect read_file("late.txt") == db_is_late
  })
}

test "a piped log's list can be printed while its window is saved" with scenarios {
  with_tool(() => {
    expect run_command("-o w.svg --overdue -", input: rack())
      == CommandResult { stdout: db_is_late }
    expect read_file("w.svg") == run_command("", input: rack()).stdout
  })
}

test "with a piped log, each night's list replaces the last" with scenarios {
  with_tool(() => {
    name = each("old-1", "#general", "1776071400", "a,b")
    write_file("late.txt", earlier_list.replace("old-1", name))
    for (api_beats, list) in [(7, db_is_late), (4, ""), (7, db_is_late)] {
      lines = rack(api_beats)
      expect window_of(lines, "--overdue late.txt") == run_command("", input: lines).stdout
      expect read_file("late.txt") == list
    }
  })
}

test "a run that's refused gives no list, and leaves an earlier one" with scenarios {
  with_tool(() => {
    write_file("damaged", rack() + "no time here\n")
    write_file("empty", "")
    write_file("late.txt", earlier_list)
    (options, exit_code) = each(
      ("damaged", 1),
      ("empty", 1),
      ("missing", 2),
      ("log --roster damaged", 2),
      ("log --now 2026-04-01", 2),
      ("log --unknown", 2),
    )
    refused = run_command("{options} -o w.svg --overdue {each("-", "late.txt")}")
    expect refused.exit_code == exit_code and refused.stdout == ""
    expect read_file("w.svg") is none and read_file("late.txt") == earlier_list
  })
}

test "a list that can't be written is named, and doesn't cost the window" with scenarios {
  with_tool(() => {
    expect run_command("log -o w.svg --overdue nowhere/late.txt")
      == refusal(3, "the list can't be written: \"nowhere/late.txt\": no such file or folder")
    expect read_file("w.svg") == run_command("log").stdout
  })
}

test "a window that can't be written leaves the earlier list" with scenarios {
  with_tool(() => {
    write_file("late.txt", earlier_list)
    expect run_command("log -o nowhere/w.svg --overdue late.txt").exit_code == 3
    expect read_file("late.txt") == earlier_list
  })
}

test "whatever fails, a saved list is the old one or the new one" with scenarios {
  with_tool(() => {
    write_file("late.txt", earlier_list)
    check_all_or_nothing("log --overdue late.txt")
  })
}
