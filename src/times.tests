import ./samples { songkran }

test "one instant can be written in many ways" {
  text = each(
    "2026-04-13T09:00:00Z",
    "2026-04-13 09:00",
    "2026-04-13T16:00:00+07:00",
    "2026-04-13 16:00:00 +0700",
    "1776070800",
    "1776070800.000200",
    "1776070800000",
  )
  expect parse(text) == songkran
}

expect parse("1776070800.25") == songkran + 250
expect parse("2026-04-13") == songkran - 9 * hour
expect parse("20260413T090000") == songkran

test "what isn't a time is refused" {
  text = each(
    "",
    "noon",
    "2026-02-30",
    "13/04/2026",
    "5",
    "20260413",
    "1776070800.",
    "1776070800.x",
    "12.",
    "12.x",
    "999999999999999999",
  )
  expect parse(text) is none
}

test "any time can be described" (when: Time, span: Span) {
  expect not describe(when).is_empty()
  expect not describe_span(span).is_empty()
}

expect describe(songkran) == "13 Apr 2026, 09:00"
expect describe_span(36 * hour) == "36 hours"
expect describe_span(7 * day - minute) == "7 days"
expect describe_span(250) == "250 ms"

test "a syslog time is the latest one that has come" {
  today = Moment.from_ms(songkran)
  expect parse_syslog("Apr 13 09:00:00", today) == songkran
  expect parse_syslog("Apr 13 16:00:00", today) == songkran + 7 * hour
  expect parse_syslog("Jan  1 00:00:00", today) == parse("2026-01-01")
  expect parse_syslog("Dec 31 00:00:00", today) == parse("2025-12-31")
  expect parse_syslog("Feb 29 00:00:00", today) == parse("2024-02-29")
  expect parse_syslog("Feb 30 00:00:00", today) is none
}

test "only a date alone is moved to its end" {
  expect parse_end(each("2026-04-13", "2026-W16-1", "2026W161", "2026-103")) == songkran + 15 * hour
  expect parse_end(each("2026-04-13T00:00", "2026-04-13t07+07", "1776038400", "1776038400000.5"))
    == songkran - 9 * hour
  expect parse_end("9999-12-31") == parse("9999-12-31T23:59:59.999")
  expect parse_end(each("20260413", "now", "")) is none
}
