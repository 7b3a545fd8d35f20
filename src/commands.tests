// Runs the real main on a simulated machine, for the tests of the whole command.
import server/scenarios { CommandResult, read_file, run_command, write_file }
import ./main
import ./samples { beats }
import ./times { hour }

// Every machine starts with this in the file `log`.
pub const log = """
  2026-04-01 Ann hello
  2026-04-01 Bo morning
  2026-04-02 Bo back in a minute

  2026-04-07 Ann hello again
  2026-04-13 Ann anyone seen Bo?
  """

pub fn with_tool(scene: fn()) {
  scenarios.run(main.main, autostart: false, files: [("log", log), ("old.svg", "old")], scene)
}

pub fn refusal(exit_code: u8, message: Str) -> CommandResult {
  CommandResult { exit_code, stderr: "still-dry: {message}\n" }
}

// Saves the roster, if there is one, and returns the option that names it.
fn roster_option(roster: [u8]?) -> Str {
  write_file("roster", roster else return "")
  "--roster roster"
}

// The window of a log that's piped in.
pub fn window_of(lines: [u8], options: Str = "", roster: [u8]? = none) -> Text {
  expect run_command("-o w.svg {roster_option(roster)} {options}", input: lines) == CommandResult {}
  read_file("w.svg") else panic("the window wasn't saved")
}

// The overdue list of a log that's given as a file. Its window is left in w.svg, and has to be just
// as it is with no list.
pub fn list_of(lines: [u8], options: Str = "", roster: [u8]? = none) -> Text {
  write_file("given", lines)
  arguments = "given {roster_option(roster)} {options}"
  listing = run_command("{arguments} -o w.svg --overdue -")
  expect (listing.exit_code, listing.stderr) == (0, "")
  expect read_file("w.svg") == run_command(arguments).stdout
  listing.stdout
}

// The list's line for someone who used to come daily.
pub fn late(name: Str, days: Int) -> Text {
  "{name} · quiet for {days} days, usually back within 24 hours\n"
}

// Stands for what the last run left.
pub const earlier_list = """
  old-1 · quiet for 9 days, usually back within 24 hours
  old-2 · quiet for 4 days, expected every 24 hours\n
  """

// db-1 stops after four hourly beats.
pub fn rack(api_beats: Int = 7) -> Text {
  beats("2026-04-13", api_beats, hour, "api ok") + beats("2026-04-13", 4, hour, "db-1 ok")
}

// The list of `rack()`.
pub const db_is_late = "db-1 · quiet for 3 hours, usually back within 60 minutes\n"
