// Times as logs write them, and as the window words them.
import zone

// Milliseconds since 1970, in the years 0 to 9999.
pub type Time = Int where -62_167_219_200_000 <= it <= 253_402_300_799_999

// The milliseconds from one Time to a later one.
pub type Span = Int where 0 <= it <= 315_569_519_999_999

pub const minute = 60_000
pub const hour = 60 * minute
pub const day = 24 * hour

// Reads an ISO 8601 time or a Unix time. One that has no offset is in UTC.
pub fn parse(text: Str) -> Time? {
  (whole, fraction) = text.cut('.')

  // Eight digits are a date, such as 20260413, if they can be.
  if whole.size == 8 and parse_iso(text) is some(date) { return date }
  if whole.parse_digits(10) is some(number) { return unix_time(number, fraction else "0") }
  parse_iso(text)
}

fn parse_iso(text: Str) -> Time? { from_parsed(try zone.parse_iso8601(text)) }

fn from_parsed(parsed: zone.ParsedTime) -> Time? {
  local = parsed.local_time()
  Time.of(local.date.at(local.time).ms() - (parsed.offset else 0) * 1000)
}

// As seconds, a number of twelve digits would be after the year 5000, so it's milliseconds.
fn unix_time(number: Int, fraction: Str) -> Time? {
  if fraction.is_empty() or not fraction.bytes.all(byte => byte.is_digit()) { return none }
  if number >= 100_000_000_000 { return Time.of(number) }
  Time.of(number * 1000 + try fraction.pad_end(3, '0').first_bytes(3).parse_digits(10))
}

pub fn describe(time: Time) -> Text { zone.format("%-d %b %Y, %H:%M", Moment.from_ms(time)) }

const units: List<(Int, Text)> = [
  (365 * day, "year"),
  (day, "day"),
  (hour, "hour"),
  (minute, "minute"),
  (1000, "second"),
]

// Rounds to the largest unit that fits twice, so that 36 hours isn't called two days.
pub fn describe_span(span: Span) -> Text {
  for (size, unit) in units {
    if span >= 2 * size { return "{((span + size / 2) / size).with_commas()} {unit}s" }
  }

  "{span} ms"
}
