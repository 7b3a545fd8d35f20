// The command: reads a log, and prints or saves its window, and any list of who is overdue.
import cli
import io
import system
import ./crowd { Roll }
import ./encodings
import ./entries
import ./events
import ./logs
import ./overdue
import ./roster { Roster }
import ./times { Time }
import ./window

// Draws a log of who appeared when as a stained glass Songkran window, in SVG. Each line of the log
// has a time, a name and any words, as in: 2026-04-13 09:00 Noi see you tomorrow
data Options {
  log: cli.FileOrDash?,      // the log, or else standard input
  out: cli.FileOrDash?,      // save the window here, and don't print it
  overdue: cli.FileOrDash?,  // also list who is overdue here, a line each; printing it needs -o
  roster: cli.File?,         // what the log can't know, in lines such as: same Noi noi_w
  now: Text?,                // judge the silences at this time, or "now" (default: the last event)
  chat: Bool,                // a name runs up to a colon, and may have spaces
  time_format: Text?,        // a strptime pattern for the log's times, such as '%d/%m/%Y, %H:%M'
  skip_unreadable: Bool,     // leave out lines that aren't events, and say how many
}

Options is cli.Cli {
  log as "LOG",
  out as "-o --out FILE",
  overdue as "--overdue FILE",
  roster as "--roster FILE",
  now as "--now TIME",
  time_format as "--time-format PATTERN"
}

// Each holds the message for the user.
type Failure = bad_log(Text) | bad_request(Text) | write_failed(Text)

fn chosen_now(options: Options) -> Time? {
  text = try options.now
  found = if text == "now" { Time.of(Clock.now().ms()) } else { times.parse(text) }
  found else fail Failure.bad_request("--now needs a time such as 2026-04-13T09:00, or \"now\"")
}

// Refuses an `out` that may be the log. A pipe doesn't say which file it was filled from, so a
// piped log may only replace a window.
fn spare_log(log: io.File?, out: Path) {
  existing = io.stat(out) else return
  if log is some(file) {
    source = file.stat()
    if existing.is_same_file(source) { fail Failure.bad_request("--out is the log itself") }
    if source.kind is :file { return }
  }

  if may_be_input(out, existing) {
    fail Failure.bad_request("--out isn't a window, and may be the log that's piped in")
  }
}

// Whether a file has something in it other than a window.
fn may_be_input(out: Path, existing: io.Stat) -> Bool {
  if existing.kind is not :file or existing.size == 0 { return false }
  start = io.open(out).read_exact(0, window.opening.size) else []
  start != window.opening.bytes
}

// Whether an output goes to standard output, by any of the names that `io.save_or_print` knows.
fn is_printed(output: cli.FileOrDash?) -> Bool {
  (output?.text() else "-") is "-" | "/dev/stdout" | "/dev/fd/1"
}

// What's now where the list will go. A path that can't be followed can't be written either, which
// is reported once the window is safe.
fn stat_of_list(list: Path) -> io.Stat? {
  io.stat(list) catch e {
    if e.reason is not :denied | :invalid { fail list_failure(e) }
    none
  }
}

fn list_failure(error: io.Error) -> Failure { :write_failed("the list can't be written: {error}") }

// Whether saving the list would replace the window. Neither has to exist yet.
fn would_replace(list: Path, out: Path) -> Bool {
  if io.stat(list) is some(existing) {
    return existing.kind is :file and io.is_same_file(list, out)
  }

  io.is_within(list, out) and io.is_within(out, list)
}

// Refuses a list that would go where the window does.
fn spare_window(options: Options) {
  if options.overdue is none { return }
  if is_printed(options.overdue) and is_printed(options.out) {
    fail Failure.bad_request("--overdue - needs -o to save the window in a file")
  }

  list = options.overdue?.path() else return
  out = options.out?.path() else return
  is_shared = would_replace(list, out) catch e {
    if e.reason is not :denied | :invalid | :not_folder { fail Failure.write_failed("{e}") }
    false
  }

  if is_shared {
    fail Failure.bad_request("--overdue and --out are the same file")
  }
}

// Returns the lines of an earlier list, or none if the file has anything else.
fn read_list(list: Path) -> List<Text>? {
  var reader = io.reader(list), lines = List<Text>()
  while reader.read_line() is some(bytes) {
    line = try bytes.utf8()
    if overdue.name_on(line) is none { return none }
    lines.push(line)
  }

  lines
}

// Refuses a list that may be the log or the roster, whichever `input` names. If that's piped in,
// the list may only replace an earlier one, whose lines don't also pass for the input's.
fn spare_from_list(
  list: Path,
  input: Str,
  source: io.Stat?,
  is_piped: Bool,
  pass_for_input: fn([Text]) -> Bool,
) {
  existing = stat_of_list(list) else return
  if source is some(file) and existing.is_same_file(file) {
    fail Failure.bad_request("--overdue is the {input} itself")
  }

  if not is_piped or existing.kind is not :file or existing.size == 0 { return }
  earlier = read_list(list) catch e { fail list_failure(e) }
  if earlier is some(lines) and not pass_for_input(lines) { return }
  fail Failure.bad_request("--overdue may be the {input} that's piped in")
}

fn style_of(options: Options) -> events.Style {
  events.Style { today: Clock.now(), time_pattern: options.time_format, is_chat: options.chat }
}

// Whether what stands for a name, on any of a list's lines, could be the start of a log's line.
fn pass_for_log(lines: [Text], style: events.Style) -> Bool {
  reader = logs.Reader.new(style)
  lines.any(line => overdue.name_on(line) is some(name) and reader.is_event(name))
}

fn pass_for_roster(lines: [Text]) -> Bool {
  _ = entries.read(lines) catch _ { return false }
  true
}

fn open_log(options: Options) -> io.Reader {
  opened = if options.log?.path() is some(path) { io.open(path) } else { io.open_stdin() }
  if options.out?.path() is some(out) { spare_log(opened, out) }
  if options.overdue?.path() is some(list) {
    source = opened?.stat()
    is_piped = source?.kind is not some(:file)
    spare_from_list(list, "log", source, is_piped, lines => pass_for_log(lines, style_of(options)))
  }

  file = take opened else return io.stdin()
  file.into_reader()
}

// Refuses an `out` that may be the roster, in the same way.
fn spare_roster(file: io.File, out: Path) {
  existing = io.stat(out) else return
  source = file.stat()
  if existing.is_same_file(source) { fail Failure.bad_request("--out is the roster itself") }
  if source.kind is :pipe and may_be_input(out, existing) {
    fail Failure.bad_request("--out isn't a window, and may be the roster that's piped in")
  }
}

fn open_roster(path: Path, options: Options) -> io.Reader {
  file = io.open(path)
  if options.out?.path() is some(out) { spare_roster(file, out) }
  if options.overdue?.path() is some(list) {
    source = file.stat()
    is_piped = source.kind is :pipe
    spare_from_list(list, "roster", source, is_piped, pass_for_roster)
  }

  file.into_reader()
}

fn read_roster(options: Options) -> Roster {
  named = options.roster else return Roster.empty()
  var lines = List<Text>()
  open_roster(named.path(), options)
      .each_line(bytes => { lines.push(encodings.decode(bytes)) }) catch io.Error(e) {
    fail Failure.bad_request("the roster can't be read: {e}")
  }

  entries.read(lines) catch mistake {
    fail Failure.bad_request("roster line {mistake.line_number}: {mistake.problem.message}")
  }
}

fn read_log(options: Options, known: Roster) -> Roll {
  // Each event that's read goes on the roll, just once, and nothing else does.
  claim if succeeds {
    result.log == logs.Reader.read.calls.filter_map(call => call.result else none)
  }

  // No line is left out unless I allowed that, and then I'm told.
  claim if succeeds and not options.skip_unreadable { logs.Reader.read never failed }
  claim fails or logs.Reader.read never failed or io.print_error called

  var reader = logs.Reader.new(style_of(options)), roll = Roll.new(known)
  var line_number = 0, skipped = 0, first_skipped = ""
  input = open_log(options) catch io.Error(e) { fail Failure.bad_request("{e}") }
  is_live = input.size() is none  // A file is only read as far as it reached when it was opened.
  input.each_line(bytes => {
    line_number += 1
    if is_live { reader.set_today(Clock.now()) }
    found = reader.read(encodings.decode(bytes)) catch problem {
      complaint = "line {line_number}: {problem.message}"
      if not options.skip_unreadable {
        fail Failure.bad_log("{complaint} (--skip-unreadable leaves such lines out)")
      }

      if skipped == 0 { first_skipped = complaint }
      skipped += 1
      return
    }

    if found is some(event) { roll.add(event) }
  }) catch io.Error(e) {
    fail Failure.bad_request("{e}")
  }

  prove skipped > 0 or logs.Reader.read never failed
  if skipped > 0 {
    io.print_error(
      "still-dry: skipped {skipped.with_noun("line", "lines")}, starting with {first_skipped}"
    )
  }

  roll
}

fn run(options: Options) {
  // Just the window and the list are written, and only once the log has been opened safely and
  // read.
  claim before io.save_or_print(_, _) { open_log returned _ and read_log returned _ }

  // Nor is anything written if the roster was refused.
  claim before io.save_or_print(_, _) { read_roster returned _ }

  // Or if the log has no events, or has one after now.
  claim before io.save_or_print(_, _) { crowd.Roll.judge returned _ }
  claim never uses files except [files.read, io.save_or_print]

  // With --now now, silences are judged at a moment when the whole log had been read.
  claim before crowd.Roll.judge(_, now) {
    options.now != "now" or after read_log returned _ {
      any Clock.now returned moment { now is some(time) and time == moment.ms() }
    }
  }

  spare_window(options)

  // A bad --now is refused at once, but "now" is only known when a live log has ended.
  _ = chosen_now(options)
  roll = read_log(options, read_roster(options))
  everyone = roll.judge(chosen_now(options)) catch crowd.Refusal(refusal) {
    fail match refusal {
      :no_events => Failure.bad_log("the log has no events")
      :event_after_now(last) =>
        Failure.bad_request("--now is before the log's last event, at {Moment.from_ms(last)}")
    }
  }

  svg = window.draw(everyone)
  io.save_or_print(options.out?.path(), add => add(svg)) catch e {
    fail Failure.write_failed("{e}")
  }

  if options.overdue is some(target) {
    // Some names for the window, such as a dangling link, only show now that it exists.
    spare_window(options)
    list = overdue.list(everyone)
    io.save_or_print(target.path(), add => add(list)) catch e { fail list_failure(e) }
  }
}

pub fn main() -> u8 {
  options = cli.read<Options>("still-dry") catch e { return cli.report(e) }
  run(options) catch failure {
    (exit_code, message) = match failure {
      :bad_log(message) => (u8(1), message)
      :bad_request(message) => (u8(2), message)
      :write_failed(message) => (u8(3), message)
    }

    return io.report(exit_code, "still-dry: {system.unquoted_line(message)}")
  }

  0
}
