// The command: reads a log, and prints or saves its window, and any list of who is overdue.
part sparing

import cli
import io
import system
import ./crowd
import ./encodings
import ./entries
import ./events
import ./logs
import ./overdue
import ./roll { Roll }
import ./roster { Roster }
import ./times { Time }
import ./window

// Draws a log of who appeared when as a stained glass Songkran window, in SVG. Each line of the log
// has a time, a name and any words, as in: 2026-04-13 09:00 Noi see you tomorrow
data Options {
  log: cli.FileOrDash?,      // the log, or else standard input
  out: cli.FileOrDash?,      // save the window here, and don't print it
  overdue: cli.FileOrDash?,  // also list who is overdue here, a line each; printing it needs -o
  roster: cli.File?,         // what the log can't know, in lines such as: same Noi noi_w
  now: Text?,                // judge the silences at this time, or "now" (default: the last event)
  chat: Bool,                // a name runs up to a colon, and may have spaces
  time_format: Text?,        // a strptime pattern for the log's times, such as '%d/%m/%Y, %H:%M'
  skip_unreadable: Bool,     // leave out lines that aren't events, and say how many
}

Options is cli.Cli {
  log as "LOG",
  out as "-o --out FILE",
  overdue as "--overdue FILE",
  roster as "--roster FILE",
  now as "--now TIME",
  time_format as "--time-format PATTERN"
}

// Each holds the message for the user.
type Failure = bad_log(Text) | bad_request(Text) | write_failed(Text)

fn list_failure(error: io.Error) -> Failure { :write_failed("the list can't be written: {error}") }

fn chosen_now(options: Options) -> Time? {
  text = try options.now
  found = if text == "now" { Time.of(Clock.now().ms()) } else { times.parse(text) }
  found else fail Failure.bad_request("--now needs a time such as 2026-04-13T09:00, or \"now\"")
}

fn style_of(options: Options) -> events.Style {
  events.Style { today: Clock.now(), time_pattern: options.time_format, is_chat: options.chat }
}

fn read_roster(options: Options) -> Roster {
  named = options.roster else return Roster.empty()
  var lines = List<Text>()
  open_safely(:roster, named.path(), options)
      .each_line(bytes => { lines.push(encodings.decode(bytes)) }) catch io.Error(e) {
    fail Failure.bad_request("the roster can't be read: {e}")
  }

  entries.read(lines) catch mistake {
    fail Failure.bad_request("roster line {mistake.line_number}: {mistake.problem.message}")
  }
}

fn read_log(options: Options, known: Roster) -> Roll {
  // Each event that's read goes on the roll, just once, and nothing else does.
  claim if succeeds {
    result.log == logs.Reader.read.calls.filter_map(call => call.result else none)
  }

  // No line is left out unless I allowed that, and then I'm told.
  claim if succeeds and not options.skip_unreadable { logs.Reader.read never failed }
  claim fails or logs.Reader.read never failed or io.print_error called

  var reader = logs.Reader.new(style_of(options)), roll = Roll.new(known)
  var line_number = 0, skipped = 0, first_skipped = ""
  input = open_safely(:log, options.log?.path(), options) catch io.Error(e) {
    fail Failure.bad_request("{e}")
  }

  is_live = input.size() is none  // A file is only read as far as it reached when it was opened.
  input.each_line(bytes => {
    line_number += 1
    if is_live { reader.set_today(Clock.now()) }
    found = reader.read(encodings.decode(bytes)) catch problem {
      complaint = "line {line_number}: {problem.message}"
      if not options.skip_unreadable {
        fail Failure.bad_log("{complaint} (--skip-unreadable leaves such lines out)")
      }

      if skipped == 0 { first_skipped = complaint }
      skipped += 1
      return
    }

    if found is some(event) { roll.add(event) }
  }) catch io.Error(e) {
    fail Failure.bad_request("{e}")
  }

  prove skipped > 0 or logs.Reader.read never failed
  if skipped > 0 {
    io.print_error(
      "still-dry: skipped {skipped.with_noun("line", "lines")}, starting with {first_skipped}"
    )
  }

  roll
}

fn run(options: Options) {
  // Just the window and the list are written, and only once the log has been opened safely and
  // read.
  claim before io.save_or_print(_, _) {
    open_safely(input: :log) returned _ and read_log returned _
  }

  // Nor is anything written if the roster was refused.
  claim before io.save_or_print(_, _) { read_roster returned _ }

  // Or if the log has no events, or has one after now.
  claim before io.save_or_print(_, _) { crowd.judge returned _ }
  claim never uses files except [files.read, io.save_or_print]

  // With --now now, silences are judged at a moment when the whole log had been read.
  claim before crowd.judge(_, now) {
    options.now != "now" or after read_log returned _ {
      any Clock.now returned moment { now is some(time) and time == moment.ms() }
    }
  }

  spare_window(options)

  // A bad --now is refused at once, but "now" is only known when a live log has ended.
  _ = chosen_now(options)
  roll = read_log(options, read_roster(options))
  everyone = crowd.judge(roll, chosen_now(options)) catch crowd.Refusal(refusal) {
    fail match refusal {
      :no_events => Failure.bad_log("the log has no events")
      :event_after_now(last) =>
        Failure.bad_request("--now is before the log's last event, at {Moment.from_ms(last)}")
    }
  }

  svg = window.draw(everyone)
  io.save_or_print(options.out?.path(), add => add(svg)) catch e {
    fail Failure.write_failed("{e}")
  }

  if options.overdue is some(target) {
    // Some names for the window, such as a dangling link, only show now that it exists.
    spare_window(options)
    list = overdue.list(everyone)
    io.save_or_print(target.path(), add => add(list)) catch e { fail list_failure(e) }
  }
}

pub fn main() -> u8 {
  options = cli.read<Options>("still-dry") catch e { return cli.report(e) }
  run(options) catch failure {
    (exit_code, message) = match failure {
      :bad_log(message) => (u8(1), message)
      :bad_request(message) => (u8(2), message)
      :write_failed(message) => (u8(3), message)
    }

    return io.report(exit_code, "still-dry: {system.unquoted_line(message)}")
  }

  0
}
