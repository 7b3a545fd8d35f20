import zone
import ./samples { songkran }

const usual = Style { today: Moment.from_ms(songkran) }

fn event_on(line: Str) -> Event { parse(usual, line) }

test "a line is a time, a name and some words" {
  line = each(
    "2026-04-13T09:00:00Z Noi see you: soon",
    "2026-04-13 09:00 Noi: see you: soon",
    "2026-04-13 16:00:00 +0700   Noi   see you: soon ",
    "\u{200e}[2026-04-13 09:00:00] <Noi> see you: soon",
    "Apr 13 09:00:00 Noi see you: soon",
    "2026-04-13 09:00:00,000 - Noi see you: soon",
    `1776070800 "Noi": see you: soon`,
  )
  expect event_on(line) == Event { time: songkran, name: "Noi", words: "see you: soon" }
}

expect event_on("1776070800 db-1") == Event { time: songkran, name: "db-1", words: "" }
expect event_on("1776070800 <ป้า น้อย> สวัสดี").name == "ป้า น้อย"

test "a name that's a number isn't part of the time" {
  expect event_on("2026-04-13 12 up").name == "12"
  expect event_on("2026-04-13 09:00 +20 up") == Event { time: songkran, name: "+20", words: "up" }
}

expect event_on("hello there") fails :no_time
expect event_on("2026-04-13 25:00 Noi") fails :no_time
expect event_on("2026-04-13 09:00") fails :no_name
expect event_on("2026-04-13 09:00 <> hi") fails :no_name
expect event_on("2026-04-13 \u{200d} hi") fails :no_name

test "what's wholly invisible is no name, and no words" {
  unseen = each("\u{ad}", "\u{fe0f}", "\u{3164}", "\u{200d} \u{200e}\u{2060}")
  expect event_on("2026-04-13 <{unseen}> hi") fails :no_name
  expect event_on("2026-04-13 Noi {unseen}").words == ""
}

expect event_on("2026-04-13 ❤\u{fe0f} ❤\u{fe0f}").words == "❤\u{fe0f}"

test "any line is an event with a name, or is refused" (start: Text, rest: Text, is_timed: Bool) {
  found = event_on(if is_timed { "2026-04-13 {start} {rest}" } else { start + rest }) catch _ {
    return
  }

  expect not found.name.is_blank()
}

expect event_on("5 people are coming") fails :no_time

test "a chat export has its own form of time, and names with spaces" {
  (pattern, line) = each(
    ("%d/%m/%Y, %H:%M", "13/04/2026, 09:00 - Auntie Noi: see you: soon"),
    ("%m/%d/%y, %I:%M:%S %p", "\u{200e}[4/13/26, 9:00:00\u{202f}AM] Auntie Noi: see you: soon"),
    ("[%F %R]", "[2026-04-13 09:00] Auntie Noi: see you: soon"),
  )
  chat = Style { ..usual, time_pattern: pattern, is_chat: true }
  expect parse(chat, line) == Event { time: songkran, name: "Auntie Noi", words: "see you: soon" }
}

expect parse(Style { ..usual, is_chat: true }, "2026-04-13 Noi joined") fails :no_speaker
expect parse(Style { ..usual, time_pattern: "%s" }, "5 db").time == 5000

test "a pattern has the last word on where a time ends" {
  (pattern, line) =
    each(("%F %R CEST", "2026-04-13 09:00 CEST EST"), ("%F %R", "2026-04-13 09:00 EST"))
  expect parse(Style { ..usual, time_pattern: pattern }, line)
    == Event { time: songkran, name: "EST", words: "" }
}

test "a pattern with no year keeps New Year's Day after New Year's Eve" {
  style = Style { ..usual, time_pattern: "%d/%m %R" }
  expect parse(style, "31/12 09:00 Noi").time == times.parse("2025-12-31 09:00")
  expect parse(style, "01/01 09:00 Noi").time == times.parse("2026-01-01 09:00")
}

test "a recent time reads back by any pattern that has its day" (days_on: u16, days_ago: u8) {
  pattern = each(
    "%d/%m %R",
    "%b %e %T",
    "%-j %R",
    "%%Y %d.%m. %R",
    "%D %R",
    "%F %R",
    "%c",
    "%s",
    "%-d/%-m/%-y %R",
  )
  time = songkran + Int(days_on) % 3000 * times.day
  style = Style { today: Moment.from_ms(time + Int(days_ago) * times.day), time_pattern: pattern }
  expect parse(style, "{zone.format(pattern, Moment.from_ms(time))} Noi").time == time
}

test "a time that has a year keeps it, however old" {
  pattern =
    each("%d/%m/%Y %R", "%D %R", "%F %R", "%c", "%s", "%x %R", "%-d/%-m/%-y %R", "%G-%V-%u %R")
  line = "{zone.format(pattern, Moment.from_ms(9 * times.hour))} Noi"
  expect parse(Style { ..usual, time_pattern: pattern }, line).time == 9 * times.hour
}

test "no part of a time is taken for a name" {
  expect event_on("2026-04-13 09:00:00 UTC Noi") == Event { time: songkran, name: "Noi", words: "" }
  expect event_on(each("2026-04-13 9:00 Noi", "2026-04-13 09:00 PM Noi")) fails :no_time
}

test "only one level is passed over, and only one that's written as a level" {
  (rest, name, words) = each(
    ("INFO ERROR disk full", "ERROR", "disk full"),
    ("INFO PM hi", "PM", "hi"),
    ("Info hi", "Info", "hi"),
    ("INFOS hi", "INFOS", "hi"),
    ("[INFO hi", "[INFO", "hi"),
    ("INFO:db-1 up", "INFO:db-1", "up"),
    (`"INFO" hi`, "INFO", "hi"),
    ("| <INFO> | hi", "INFO", "hi"),
    ("db-1 - ERROR - down", "db-1", "- ERROR - down"),
  )
  expect event_on("2026-04-13 09:00 {rest}") == Event { time: songkran, name, words }
}

test "a name has spaces only between two lone bars" {
  (rest, name, words) = each(
    ("| Khun Lek fix", "Khun", "Lek fix"),
    ("| Khun Lek |", "Khun Lek", ""),
    ("| a|b c |d | | e", "a|b c |d", "| e"),
    ("|\u{a0}ป้า น้อย\u{3000}| สวัสดี", "ป้า น้อย", "สวัสดี"),
    ("| - | Khun Lek | fix", "Khun Lek", "fix"),
    ("- Khun Lek | fix", "Khun", "Lek | fix"),
    ("| INFO db-1 a | b", "db-1", "a | b"),
    ("| <Noi> a | b", "Noi", "a | b"),
    ("<Noi> | b", "Noi", "| b"),
    ("-x |y", "-x", "|y"),
  )
  expect event_on("2026-04-13 09:00 {rest}") == Event { time: songkran, name, words }
}

test "a name between tabs is found after any time, but gives way to bars and to --chat" {
  expect parse(Style { ..usual, time_pattern: "%s" }, "5\t Khun Lek\thi").name == "Khun Lek"
  expect event_on("[2026-04-13] |\tKhun\tLek | hi").name == "Khun\tLek"
  expect parse(Style { ..usual, is_chat: true }, "[2026-04-13]\tKhun\tLek: hi").name == "Khun\tLek"
}

test "a clock or a date after a level or a bar is no name" {
  expect event_on(
    "2026-04-13 {each("| 09:00 | Noi", "INFO 09:00 Noi", "INFO 2026-05-01, Noi")}"
  ) fails :no_name
}

expect parse(Style { ..usual, time_pattern: "%s" }, "5 | INFO | db | up").name == "db"
expect parse(Style { ..usual, is_chat: true }, "2026-04-13 INFO | Noi: hi").name == "INFO | Noi"

test "--chat and --time-format take no year after a syslog time" {
  line = "Apr 13 09:00:00 2025 Noi: hi"
  expect parse(Style { ..usual, is_chat: true }, line).name == "2025 Noi"
  expect parse(Style { ..usual, time_pattern: "%b %e %T" }, line).name == "2025"
}
