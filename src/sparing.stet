// Keeps the window and the list from overwriting the log, the roster or each other.
part of main

type Input = log | roster

// `doubt` is what the message says of a file that may be the piped input.
table Output | option: Str | doubt: Str {
  window     | "--out"     | "isn't a window, and may be"
  list       | "--overdue" | "may be"
}

// Opens the log or the roster, unless an output may overwrite it. No `path` means standard input.
fn open_safely(input: Input, path: Path?, options: Options) -> io.Reader {
  opened = if path is some(named) { io.open(named) } else { io.open_stdin() }
  source = opened?.stat()
  for output in Output.all { spare_input(input, source, output, options) }
  file = take opened else return io.stdin()
  file.into_reader()
}

// Refuses an output that is the input, by any name or link. A pipe doesn't say which file it was
// filled from, so if the input is piped in, an output may only replace an empty file or what an
// earlier run wrote.
fn spare_input(input: Input, source: io.Stat?, output: Output, options: Options) {
  path = output.path(options) else return
  existing = output.stat(path) else return
  if source is some(file) and existing.is_same_file(file) {
    fail Failure.bad_request("{output.option} is the {input.name} itself")
  }

  if not input.is_piped(source) or existing.kind is not :file or existing.size == 0 { return }
  is_earlier_output = match output {
    :window => is_earlier_window(path)
    :list => is_earlier_list(path, input, options)
  }

  if not is_earlier_output {
    fail Failure.bad_request("{output.option} {output.doubt} the {input.name} that's piped in")
  }
}

// The two differ on purpose. The log may be standard input, which has no `source` if it's a pipe or
// a terminal, but also if it's a file that's partly read or open for writing. So only a log that's
// known to be a file is safe. A roster is always opened by name, so its kind is known, and one such
// as /dev/null, which a script may give for no roster, mustn't get an output refused.
fn Input.is_piped(self, source: io.Stat?) -> Bool {
  match self {
    :log => source?.kind is not some(:file)
    :roster => source?.kind is some(:pipe)
  }
}

// Returns none unless this output is saved in a file.
fn Output.path(self, options: Options) -> Path? {
  match self {
    :window => options.out?.path()
    :list => options.overdue?.path()
  }
}

// What's now where this output will go. If the list's path can't be followed, it can't be written
// either, which is reported once the window is safe.
fn Output.stat(self, path: Path) -> io.Stat? {
  if self is :window { return io.stat(path) }
  io.stat(path) catch e {
    if e.reason is not :denied | :invalid { fail list_failure(e) }
    none
  }
}

fn is_earlier_window(path: Path) -> Bool {
  start = io.open(path).read_exact(0, window.opening.size) else []
  start == window.opening.bytes
}

// Whether a file is a list, and doesn't also read as the input. It reads as a log if what stands
// for a name, on any of its lines, could be the start of a log's line.
fn is_earlier_list(path: Path, input: Input, options: Options) -> Bool {
  found = read_list(path) catch e { fail list_failure(e) }
  lines = found else return false
  match input {
    :log => {
      reader = logs.Reader.new(style_of(options))
      not lines.any(line => overdue.name_on(line) is some(name) and reader.is_event(name))
    }
    :roster => not is_roster(lines)
  }
}

fn is_roster(lines: [Text]) -> Bool {
  _ = entries.read(lines) catch _ { return false }
  true
}

// Returns the lines of an earlier list, or none if the file has anything else.
fn read_list(list: Path) -> List<Text>? {
  var reader = io.reader(list), lines = List<Text>()
  while reader.read_line() is some(bytes) {
    line = try bytes.utf8()
    if overdue.name_on(line) is none { return none }
    lines.push(line)
  }

  lines
}

// Refuses a list that would go where the window does.
fn spare_window(options: Options) {
  if options.overdue is none { return }
  if is_printed(options.overdue) and is_printed(options.out) {
    fail Failure.bad_request("--overdue - needs -o to save the window in a file")
  }

  list = options.overdue?.path() else return
  out = options.out?.path() else return
  is_shared = would_replace(list, out) catch e {
    if e.reason is not :denied | :invalid | :not_folder { fail Failure.write_failed("{e}") }
    false
  }

  if is_shared {
    fail Failure.bad_request("--overdue and --out are the same file")
  }
}

// Whether an output goes to standard output, by any of the names that `io.save_or_print` knows.
fn is_printed(output: cli.FileOrDash?) -> Bool {
  (output?.text() else "-") is "-" | "/dev/stdout" | "/dev/fd/1"
}

// Whether saving the list would replace the window. Neither has to exist yet.
fn would_replace(list: Path, out: Path) -> Bool {
  if io.stat(list) is some(existing) {
    return existing.kind is :file and io.is_same_file(list, out)
  }

  io.is_within(list, out) and io.is_within(out, list)
}
