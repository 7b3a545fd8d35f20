import zone
import ./samples { songkran }

fn read_all(log: Str) -> List<Event> {
  var reader = Reader.new(Style { today: Moment.from_ms(songkran) }), found = List<Event>()
  for line in log.lines() {
    if reader.read(line) is some(event) { found.push(event) }
  }

  found
}

test "a table can have commas or tabs, and a heading or none" {
  log = each(
    "2026-04-13 09:00,Auntie Noi,yes, soon",
    "\"2026-04-13 09:00\",\"Auntie Noi\",\"yes, soon\"",
    "Auntie Noi, 1776070800, yes, soon",
    "2026-04-13 09:00\tAuntie Noi\tyes, soon",
    "Auntie Noi\t2026-04-13 09:00\tyes, soon",
    "id,Message,User,Timestamp\n\n7,\"yes, soon\",Auntie Noi,2026-04-13T09:00Z",
    "who\twhen\twords\nwho\twhen\twords\nAuntie Noi\t1776070800\tyes, soon",
  )
  expect read_all(log) == [Event { time: songkran, name: "Auntie Noi", words: "yes, soon" }]
}

test "a comma doesn't make a plain line a table" {
  expect read_all("2026-04-13 09:00:00,250 db-1 up, again")
    == [Event { time: songkran + 250, name: "db-1", words: "up, again" }]
  expect read_all("2026-04-13 09:00 Noi let's say,2026-05-01")[0].name == "Noi"
}

test "a fraction of a second after a comma isn't a name" {
  time = each(
    "2026-04-13 09:00:00,250000",
    "2026-04-13T09:00:00,250Z",
    "2026-04-13T16:00:00,250000000+07:00",
  )
  expect read_all("{time} db-1 up") == [Event { time: songkran + 250, name: "db-1", words: "up" }]

  name = each("1234 Main St", "101-b west", "123456")
  expect read_all("2026-04-13 09:00:00,{name},up") == [Event { time: songkran, name, words: "up" }]
}

test "the rest of a time isn't a commuter" {
  line = each(
    "2026-04-13 11:00:00 CEST Noi hi",
    "2026-04-13 09:00 pm Noi hi",
    "2026-04-13 09:00 pm Noi see you, 2026-05-01",
    "2026-04-13  09:00 Noi hi",
    "2026-04-13,09:00,Noi,hi",
  )
  expect read_all(line) fails :no_time
}

test "a time ends where the name begins" {
  (line, name, fraction) = each(
    ("2026-04-13 16:00:00 +07 Noi up", "Noi", 0),
    ("Apr 13 09:00:00.250000 db-1 up", "db-1", 250),
    ("66812345678,2026-04-13 09:00,up", "66812345678", 0),
    ("2026-04-13 09:00,101 Main St,up", "101 Main St", 0),
  )
  expect read_all(line) == [Event { time: songkran + fraction, name, words: "up" }]
}

test "a quote or a comma in the words doesn't change the name, or cut the words short" {
  (log, name, words) = each(
    ("2026-04-13 09:00,\"Lee, Ann\",a 5\" nail", "Lee, Ann", "a 5\" nail"),
    ("2026-04-13 09:00, \"Lee, Ann\", \"hi\"", "Lee, Ann", "hi"),
    ("time,name,text\n2026-04-13 09:00,Noi,I'm fine, not really", "Noi", "I'm fine, not really"),
    ("2026-04-13 09:00 <Noi>: hi", "Noi", "hi"),
  )
  expect read_all(log) == [Event { time: songkran, name, words }]
}

test "a row whose cells have slipped isn't a visit by one of its words" {
  expect read_all("time,text,name\n2026-04-13,yes, soon,Noi") fails :extra_cells
}

test "a row isn't passed over as part of the heading before it" {
  expect read_all("time,name,id\r2026-04-13,Noi,7\n2026-04-14,Bo,8") fails :no_time
}

test "a row that has its time is never a heading, whatever else is wrong with it" {
  (log, problem) = each(
    ("time,text,name\n2026-04-13,tell me, who, when,Noi", Problem.extra_cells),
    ("time,name,a,b\n2026-04-13,,who,when", Problem.no_name),
  )
  _ = read_all(log) catch found {
    expect found == problem
    return
  }

  panic("the row was passed over")
}

test "a later heading may be wider than the first" {
  log = "time,text,name\n2026-04-13,hi,Noi\nid,name,text,time\n7,Bo,hi,2026-04-14"
  expect read_all(log).map(event => event.name) == ["Noi", "Bo"]
}

test "an event isn't mistaken for a heading" {
  expect read_all("2026-04-13,user,time")[0].name == "user"
  expect read_all("2026-04-13 Noi send the,name,time")[0].name == "Noi"
}

test "a table's cell is a name, even if it's a level or a divider" {
  name = each("INFO", "-", "|")
  expect read_all(each("2026-04-13 09:00,{name},db up", "2026-04-13 09:00\t{name}\tdb up"))
    == [Event { time: songkran, name, words: "db up" }]
}

expect read_all("2026-04-13T09:00:00,101,up")[0].name == "101"
expect read_all("2026-04-13,Noi,a 5\" nail")[0].words == "a 5\" nail"
expect read_all("0,time,name,20260413\n7,2026-04-13,Noi,x")[0].name == "Noi"
expect read_all("time,name\n2026-04-13,Noi,extra")[0].name == "Noi"
expect read_all("time,text,name\n2026-04-13,hi,Noi,,")[0].name == "Noi"
expect read_all("time,note,name\n2026-04-13,yes, soon,Noi") fails :extra_cells
expect read_all(`2026-04-13,Noi,"so", she said`)[0].words == `"so", she said`
expect read_all("2026-04-13,,hello") fails :no_name
expect read_all("time,name\nsoon,Noi") fails :no_time
expect read_all("2026-04-13 Noi please send:\nname, time") fails :no_time

test "a damaged line is an event, blank or refused" (position: u8, damage: Char?) {
  line = each("[2026-04-13 09:00] <น้อย> hi", "Apr 13 09:00:00 db up", "น้อย,2026-04-13,\"hi\"")
  var chars = line.char_list()
  at = Int(position) % chars.size
  if damage is some(c) { chars[at] = c } else { chars.truncate(at) }
  damaged = chars.map(c => "{c}").join("")
  var reader = Reader.new(Style { today: Moment.from_ms(songkran) })
  found = reader.read(damaged) catch _ { return }
  expect found is not none or damaged.is_blank()
}

type Form = plain | bracketed | unix | syslog | commas | tabs | name_first | headed

// A generated line. It's within the 50 days before Songkran, so that syslog finds its year.
data Line { seconds_ago: u16, name: Nickname, words: List<Word> }

table Nickname | text: Str {
  latin        | "Noi"
  thai         | "น้อย"
  host         | "db-1.example"
  number       | "101"
  like_heading | "user"
}

table Word | text: Str {
  greeting | "hi"
  comma    | "yes,"
  colon    | "note:"
  quoted   | "\"so\""
  date     | "2026-05-01"
  clock    | "09:30"
  heading  | "name,time"
  markup   | "<b>"
}

fn Line.event(self) -> Event {
  words = @words.map(word => word.text).join(" ")
  Event { time: songkran - Int(@seconds_ago) * 61_000, name: @name.text, words }
}

fn written(event: Event, form: Form) -> Text {
  at = Moment.from_ms(event.time)
  (name, words) = (event.name, event.words)
  cell = "\"{words.replace("\"", "\"\"")}\""
  match form {
    :plain => "{zone.format("%F %T", at)} {name}: {words}"
    :bracketed => "[{at}] <{name}> {words}"
    :unix => "{event.time / 1000} {name} {words}"
    :syslog => "{zone.format("%b %e %T", at)} {name} {words}"
    :commas => "{at},{name},{cell}"
    :tabs => "{at}\t{name}\t{words}"
    :name_first => "{name},{at},{cell}"
    :headed => "{cell},7,{name},{event.time}"
  }
}

test "a log in any form reads back as the events that were written" (lines: List<Line>) {
  form = each(Form.all)
  log = lines.map(line => line.event())
  title = if form is :headed { "text,id,who,ts\n" } else { "" }
  expect read_all(title + log.map(event => written(event, form)).join("\n")) == log
}

type Level = trace | debug | info | notice | warn | warning | error | critical | fatal
type Divider = dash | bar

// What a logger may put between the time and the name.
data Preamble {
  before: Divider?,
  level: Level?,
  has_brackets: Bool,
  has_colon: Bool,
  after: Divider?,
  is_padded: Bool,
}

fn Preamble.text(self) -> Text {
  level = @level.map(level => {
    word = level.name.upper_ascii()
    (if @has_brackets { "[{word}]" } else { word }) + if @has_colon { ":" } else { "" }
  })

  (before, after) = (@before.map(one => one.text()), @after.map(one => one.text()))
  [before, level, after].filter_map(part => part).join(if @is_padded { "    " } else { " " })
}

fn Divider.text(self) -> Text {
  if self is :bar { "|" } else { "-" }
}

test "whatever level and dividers come first, a line keeps its name and its words" (
  line: Line,
  preamble: Preamble,
) {
  set_time_limit(120s)
  event = line.event()
  at = Moment.from_ms(event.time)
  time =
    each("{zone.format("%F %T", at)},000", "[{at}]", "{event.time}", zone.format("%b %e %T", at))
  start = "{time} {preamble.text()}"
  name = each("{event.name}", "{event.name}:", "<{event.name}>")
  expect read_all("{start} {name} {event.words}") == [event]
  expect read_all("{start} | {name} | {event.words}") == [event]
  expect read_all("{start} | Khun {event.name} | {event.words} | x")
    == [Event { ..event, name: "Khun {event.name}", words: "{event.words} | x".trim() }]
  expect read_all(start) fails :no_name
}

test "on any plain line, a name between two tabs is whole, and so are its words" (
  line: Line,
  preamble: Preamble,
) {
  set_time_limit(120s)
  event = line.event()
  at = Moment.from_ms(event.time)

  // A tab just after a bare time would make the line a table's row.
  start = each("[{at}]", "[{at}]\t", "{at} - ", "{zone.format("%b %e %T", at)} | ")
  before = "{start}{preamble.text().replace(" ", "\t")}{each("\t", " \t ")}"
  name = "Khun {event.name}"
  marked = each(name, "{name}: ", "<{name}>", "\"{name}\"")
  words = event.words.replace(" ", "\t")
  expect read_all("{before}{marked}\t{words}") == [Event { ..event, name, words }]

  // A colon ends the name sooner, and one tab isn't enough.
  expect read_all("{before}{event.name}: a b\tc") == [Event { ..event, words: "a b\tc" }]
  expect read_all("{before}{event.name} a b") == [Event { ..event, words: "a b" }]
  expect read_all("{before}- {event.name} a\tb") == [Event { ..event, words: "a\tb" }]
}

test "a line whose only tab is before a word with a colon reads as with a space" (line: Line) {
  set_time_limit(120s)
  event = line.event()
  at = Moment.from_ms(event.time)
  (time, time_pattern) = each<(Text, Text?)>(
    ("{at}", none),
    ("[{at}]", none),
    ("{event.time}", none),
    (zone.format("%F %T,000 UTC", at), none),
    (zone.format("%b %e %T", at), none),
    (zone.format("%d/%m/%Y, %T", at), some("%d/%m/%Y, %T")),
  )
  (is_chat, marked) = each(
    (false, "{event.name}:"),
    (false, "<{event.name}>:"),
    (false, "INFO: {event.name}"),
    (true, "{event.name}:"),
  )
  var reader = Reader.new(Style { today: Moment.from_ms(songkran), time_pattern, is_chat })
  expect reader.read("{time}{each(" ", "\t", " \t ")}{marked} {event.words}") == event
}

test "with a heading, another tab or no colon just there, a tab still ends a cell" {
  (log, name) = each(
    ("time\tname\n2026-04-13 09:00\tNoi: hi", "Noi: hi"),
    ("2026-04-13 09:00\tNoi: hi\tthere", "Noi: hi"),
    ("2026-04-13 09:00\tKhun Noi: hi", "Khun Noi: hi"),
    ("2026-04-13 09:00\tNoi:hi", "Noi:hi"),
    ("2026-04-13 09:00,Noi,a\tb: c", "Noi"),
  )
  expect read_all(log).map(event => event.name) == [name]
}

expect read_all("2026-04-13 09:00 Noi a\tb: c")[0].words == "a\tb: c"

test "a syslog line with a year from 1970 to 2099 reads back, whatever today is" (
  line: Line,
  preamble: Preamble,
  seconds: u32,
) {
  set_time_limit(120s)
  year_2100 = 4_102_444_800
  event = Event { ..line.event(), time: each(0, Int(seconds) % year_2100, year_2100 - 1) * 1000 }
  pattern = each("%b %e %T %Y", "%b %d %T.000  %Y", "[%b %e %T %Y]")
  start = "{zone.format(pattern, Moment.from_ms(event.time))} {preamble.text()}"
  expect read_all("{start} {event.name} {event.words}") == [event]
  expect read_all("{start} 2024 {event.words}") == [Event { ..event, name: "2024" }]
  expect read_all(start) fails :no_name
}

test "any other number after a syslog time is a name" {
  (line, name) = each(
    ("Apr 13 09:00:00 1969 up", "1969"),
    ("Apr 13 09:00:00 2100 up", "2100"),
    ("Apr 13 09:00:00 02025 up", "02025"),
    ("Apr 13 09:00:00 2025: up", "2025"),
    ("Apr 13 09:00:00 <2025> up", "2025"),
    (`Apr 13 09:00:00 "2025" up`, "2025"),
    ("Apr 13 09:00:00 INFO 2025 up", "2025"),
    ("[Apr 13 09:00:00] 2025 up", "2025"),
    ("Apr 13 09:00:00,2025,up", "2025"),
    ("Apr 13 09:00:00\t2025\tup", "2025"),
    ("2026-04-13 09:00:00 2025 up", "2025"),
  )
  expect read_all(line) == [Event { time: songkran, name, words: "up" }]
}

expect read_all("Feb 29 09:00:00 2025 web-1 up") fails :no_time

// Ways that programs write 09:00 UTC on Songkran, whether or not the reader knows them.
fn any_spelling() -> Text {
  (clock, zone_name) = each(
    ("09:00", ""),
    ("9:00", ""),
    ("09:00:00.000000", ""),
    ("09:00:00,0000000", ""),
    ("09:00:00", " UTC"),
    ("09:00:00", " utc"),
    ("09:00:00", " +0000 UTC"),
    ("16:00:00", " +07"),
    ("16:00:00", "  +0700"),
    ("16:00:00", " +0700 +07"),
    ("16:00:00", " ICT"),
    ("16:00:00", " UTC+7"),
    ("05:00:00", " EDT"),
    ("05:00:00", " GMT-0400"),
    ("09:00:00", " AM"),
    ("09:00:00", " am"),
    ("09:00:00", " a.m."),
  )
  match each(0..4) {
    0 => "2026-04-13{each("T", " ", "  ", ",", ", ", "\t", " - ")}{clock}{zone_name}"
    1 => "Apr 13 {clock}{zone_name}"
    2 => "[2026-04-13 {clock}{zone_name}]"
    else => "[2026-04-13] [{clock}{zone_name}]"
  }
}

test "however a time is spelled, its line is read rightly or refused" {
  time = any_spelling()
  line = each("{time} Noi hi", "{time} - Noi: hi", "{time},Noi,hi", "{time}\tNoi\thi")

  // Digits that fill a cell are a name, as a test above asks.
  if line.contains(",0000000,") { return }
  found = read_all(line) catch _ { return }
  expect found == [Event { time: songkran, name: "Noi", words: "hi" }]
}

// README.md's rule for a bare number, worked out on the digits as text. 2100 begins at 4102444800.
fn meaning_of(number: Str, has_half: Bool) -> Int? {
  if number.size is not 10 | 13 or number.starts_with("0") or number[..10] >= "4102444800" {
    return none
  }

  (if number.size == 13 {
    Text(number)
  } else if has_half {
    "{number}500"
  } else {
    "{number}000"
  }).to_int()
}

// The words are a table's titles, so that a refused line could be lost as a heading.
test "a bare number is a Unix time of our age, or its line is refused" (
  drawn: u32,
  has_half: Bool,
) {
  set_time_limit(120s)
  start = each("{drawn}", "0{drawn}", "20260413", "1000000000", "4102444799999", "4102444800000")
  number = start.pad_end(21, '1').first_bytes(each(7..=15))
  time = if has_half { "{number}.5" } else { Text(number) }
  log = each(
    "{time} Noi so,who,when",
    "[{time}] Noi so,who,when",
    "{time},Noi,so,who,when",
    "Noi\t{time}\tso,who,when",
    "name,time,text\nNoi,{time},so,who,when",
  )
  if meaning_of(number, has_half) is some(meant) {
    expect read_all(log) == [Event { time: meant, name: "Noi", words: "so,who,when" }]
  } else {
    expect read_all(log) fails :no_time
  }
}

test "a name that's a little like a time is still a name" {
  name = each("Am", "Cat", "WEST", "Z", "+20", "10.0.0.1", "00:11:22:33:44:55", "66812345678")
  event = Event { time: songkran, name, words: "hi" }
  expect read_all(written(event, each(Form.all.filter(form => form is not :headed)))) == [event]
}

test "a name that's just like part of a time can be marked as a name" {
  name = each("pm", "AM", "EST")
  marked = each(" {name}: hi", " <{name}> hi", " \"{name}\" hi", ",{name},hi")
  expect read_all("2026-04-13 09:00{marked}") == [Event { time: songkran, name, words: "hi" }]
}

fn quoted(cell: Str) -> Text { "\"{cell.replace("\"", "\"\"")}\"" }

table Mark | text: Str {
  letter   | "x"
  comma    | ","
  quote    | "\""
  spaced   | " x"
}

test "a row has its own name and whole words, or is refused if it may have slipped" (
  marks: List<Mark>,
) {
  set_time_limit(120s)
  words = "so{marks.map(mark => mark.text).join("")}x"
  name = each("Noi", "Lee, Ann", "Ann \"Noi\" Lee")
  is_quoted = each(true, false)
  cells = Map.of_pairs([
    ("time", "2026-04-13 09:00"),
    ("name", quoted(name)),
    ("text", if is_quoted { quoted(words) } else { words }),
    ("id", "7"),
  ])

  (order, has_heading) = each(
    ("time,name,text", false),
    ("name,time,text", false),
    ("id,time,name,text", true),
    ("time,text,name", true),
    ("time,name,text,id", true),
  )
  line = order.split(',').map(title => cells[title]).join(each(",", ", "))
  found = read_all(if has_heading { "{order}\n{line}" } else { line }) catch _ {
    expect not is_quoted and words.contains(",") and not order.ends_with("text")
    return
  }

  expect found == [Event { time: songkran, name, words }]
}

test "with no known title for words, a row has the words that it has with no heading" (
  line: Line,
  marks: List<Mark>,
) {
  set_time_limit(120s)
  event = line.event()
  text = "{event.words}{marks.map(mark => mark.text).join("")}"
  gap = each(",", "\t")
  (titles, cells) = each(
    ("time{gap}host", "{event.time}{gap}{event.name}"),
    ("host{gap}time", "{event.name}{gap}{event.time}"),
  )
  row = "{cells}{gap}{each(text, quoted(text), "a{gap}{text}")}"
  heading = "{titles}{each("", "{gap}status", "{gap}code{gap}note")}"
  expect read_all("{heading}\n{row}") == read_all(row)
}

test "with no known title, the words are all that follows both the time and the name" {
  (log, words) = each(
    ("id,time,host,status\n7,1776070800,db,\"full, halting\"", "full, halting"),
    ("time,level,host,code,status\n1776070800,INFO,db,28,full", "28,full"),
    ("host,id,time,status\ndb,7,1776070800,full", "full"),
    ("id,time,host,status\n7,1776070800,db", ""),
    ("status,time,host\nfull,1776070800,db", ""),
    ("time,host,status,msg\n1776070800,db,full,halting", "halting"),
    ("text,time,host,status\n,1776070800,db,full", ""),
  )
  expect read_all(log) == [Event { time: songkran, name: "db", words }]
}

expect read_all("id,time,host,status\n7,1776070800,db,full, halting") fails :extra_cells
