// The command: reads a log, and prints or saves its window.
import cli
import io
import system
import ./crowd { Roll }
import ./entries
import ./events
import ./logs
import ./roster { Roster }
import ./times { Time }
import ./window

// Draws a log of who appeared when as a stained glass Songkran window, in SVG. Each line of the log
// has a time, a name and any words, as in: 2026-04-13 09:00 Noi see you tomorrow
data Options {
  log: cli.FileOrDash?,   // the log, or else standard input
  out: cli.FileOrDash?,   // save the window here, and don't print it
  roster: cli.File?,      // what the log can't know, in lines such as: same Noi noi_w
  now: Text?,             // judge the silences at this time, or "now" (default: the last event)
  chat: Bool,             // a name runs up to a colon, and may have spaces
  time_format: Text?,     // a strptime pattern for the log's times, such as '%d/%m/%Y, %H:%M'
  skip_unreadable: Bool,  // leave out lines that aren't events, and say how many
}

Options is cli.Cli {
  log as "LOG",
  out as "-o --out FILE",
  roster as "--roster FILE",
  now as "--now TIME",
  time_format as "--time-format PATTERN"
}

// Each holds the message for the user.
type Failure = bad_log(Text) | bad_request(Text) | write_failed(Text)

fn chosen_now(options: Options) -> Time? {
  text = try options.now
  found = if text == "now" { Time.of(Clock.now().ms()) } else { times.parse(text) }
  found else fail Failure.bad_request("--now needs a time such as 2026-04-13T09:00, or \"now\"")
}

// Refuses an `out` that may be the log. A pipe doesn't say which file it was filled from, so a
// piped log may only replace a window.
fn spare_log(log: io.File?, out: Path) {
  existing = io.stat(out) else return
  if log is some(file) {
    source = file.stat()
    if existing.is_same_file(source) { fail Failure.bad_request("--out is the log itself") }
    if source.kind is :file { return }
  }

  if may_be_input(out, existing) {
    fail Failure.bad_request("--out isn't a window, and may be the log that's piped in")
  }
}

// Whether a file has something in it other than a window.
fn may_be_input(out: Path, existing: io.Stat) -> Bool {
  if existing.kind is not :file or existing.size == 0 { return false }
  start = io.open(out).read_exact(0, window.opening.size) else []
  start != window.opening.bytes
}

fn open_log(options: Options) -> io.Reader {
  opened = if options.log?.path() is some(path) { io.open(path) } else { io.open_stdin() }
  if options.out?.path() is some(out) { spare_log(opened, out) }
  file = take opened else return io.stdin()
  file.into_reader()
}

// Refuses an `out` that may be the roster, in the same way.
fn spare_roster(file: io.File, out: Path) {
  existing = io.stat(out) else return
  source = file.stat()
  if existing.is_same_file(source) { fail Failure.bad_request("--out is the roster itself") }
  if source.kind is :pipe and may_be_input(out, existing) {
    fail Failure.bad_request("--out isn't a window, and may be the roster that's piped in")
  }
}

fn open_roster(path: Path, out: Path?) -> io.Reader {
  file = io.open(path)
  if out is some(target) { spare_roster(file, target) }
  file.into_reader()
}

fn read_roster(options: Options) -> Roster {
  named = options.roster else return Roster.empty()
  var lines = List<Text>()
  open_roster(named.path(), options.out?.path())
      .each_line(bytes => { lines.push(logs.decode(bytes)) }) catch io.Error(e) {
    fail Failure.bad_request("the roster can't be read: {e}")
  }

  entries.read(lines) catch mistake {
    fail Failure.bad_request("roster line {mistake.line_number}: {mistake.problem.message}")
  }
}

fn read_log(options: Options, known: Roster) -> Roll {
  // Each event that's read goes on the roll, just once, and nothing else does.
  claim if succeeds {
    result.log == logs.Reader.read.calls.filter_map(call => call.result else none)
  }

  // No line is left out unless I allowed that, and then I'm told.
  claim if succeeds and not options.skip_unreadable { logs.Reader.read never failed }
  claim fails or logs.Reader.read never failed or io.print_error called

  style = events.Style {
    today: Clock.now(),
    time_pattern: options.time_format,
    is_chat: options.chat,
  }

  var reader = logs.Reader.new(style), roll = Roll.new(known)
  var line_number = 0, skipped = 0, first_skipped = ""
  open_log(options).each_line(bytes => {
    line_number += 1
    found = reader.read(logs.decode(bytes)) catch problem {
      complaint = "line {line_number}: {problem.message}"
      if not options.skip_unreadable {
        fail Failure.bad_log("{complaint} (--skip-unreadable leaves such lines out)")
      }

      if skipped == 0 { first_skipped = complaint }
      skipped += 1
      return
    }

    if found is some(event) { roll.add(event) }
  }) catch io.Error(e) {
    fail Failure.bad_request("{e}")
  }

  prove skipped > 0 or logs.Reader.read never failed
  if skipped > 0 {
    io.print_error(
      "still-dry: skipped {skipped.with_noun("line", "lines")}, starting with {first_skipped}"
    )
  }

  roll
}

fn run(options: Options) {
  // The window is all that's written, and only once the log has been opened safely and read.
  claim before io.save_or_print(_, _) { open_log returned _ and read_log returned _ }

  // Nor is anything written if the roster was refused.
  claim before io.save_or_print(_, _) { read_roster returned _ }
  claim never uses files except [files.read, io.save_or_print]

  now = chosen_now(options)
  everyone = read_log(options, read_roster(options)).judge(now) catch crowd.Refusal(refusal) {
    fail match refusal {
      :no_events => Failure.bad_log("the log has no events")
      :event_after_now(last) =>
        Failure.bad_request("--now is before the log's last event, at {Moment.from_ms(last)}")
    }
  }

  svg = window.draw(everyone)
  io.save_or_print(options.out?.path(), add => add(svg)) catch e {
    fail Failure.write_failed("{e}")
  }
}

fn main() -> u8 {
  options = cli.read<Options>("still-dry") catch e { return cli.report(e) }
  run(options) catch failure {
    (exit_code, message) = match failure {
      :bad_log(message) => (u8(1), message)
      :bad_request(message) => (u8(2), message)
      :write_failed(message) => (u8(3), message)
    }

    return io.report(exit_code, "still-dry: {system.unquoted_line(message)}")
  }

  0
}
