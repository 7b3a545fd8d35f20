// Times as logs write them, and as the window words them.
import time
import zone

// Milliseconds since 1970, in the years 0 to 9999.
pub type Time = Int where -62_167_219_200_000 <= it <= 253_402_300_799_999

// The milliseconds from one Time to a later one.
pub type Span = Int where 0 <= it <= 315_569_519_999_999

pub const minute = 60_000
pub const hour = 60 * minute
pub const day = 24 * hour

// Reads an ISO 8601 time or a Unix time. One that has no offset is in UTC. A bare number is never
// an ISO date such as 20260413, since a phone number can look just the same.
pub fn parse(text: Str) -> Time? {
  (whole, fraction) = text.cut('.')
  if whole.bytes.all(byte => byte.is_digit()) { return unix_time(whole, fraction else "0") }
  from_parsed(try zone.parse_iso8601(text.trim_suffix(" UTC").trim_suffix(" GMT")))
}

// The same, but a date alone means the midnight that ends it. Only such a date can take a clock.
pub fn parse_end(text: Str) -> Time? {
  start = try parse(text)
  parse("{text}T24") else start
}

// Reads a time by a strptime pattern, such as %d/%m/%Y %H:%M. A date that has no year is taken to
// be the latest such time that has come. A day is allowed for the log's unknown time zone.
pub fn parse_as(pattern: Str, text: Str, today: Moment) -> Time? {
  if not needs_year(pattern) { return from_parsed(try zone.parse(pattern, text)) }

  // Every date is in a leap year, so this spares other text from being tried in nine.
  with_year = "%Y {pattern}"
  _ = try zone.parse(with_year, "2000 {text}")
  limit = today + 24h

  // Leap days can be eight years apart.
  for years_ago in 0..=8 {
    parsed = zone.parse(with_year, "{time.date(limit).year - years_ago} {text}") else continue
    if from_parsed(parsed) is some(found) and found <= limit.ms() { return found }
  }

  none
}

const flags = ascii_set("-_0^EO")

// Whether a pattern says where in the year a time is, but not which year.
fn needs_year(pattern: Str) -> Bool {
  var has_date = false, is_directive = false
  for byte in pattern.bytes {
    if not is_directive {
      is_directive = byte == '%'
    } else if not flags.has(byte) {
      if byte is 'Y' | 'y' | 'G' | 'g' | 'F' | 'D' | 'c' | 'x' | 's' { return false }
      if byte is 'm' | 'b' | 'B' | 'h' | 'j' { has_date = true }
      is_directive = false
    }
  }

  has_date
}

// Reads a syslog time, such as Apr 13 09:00:00.
pub fn parse_syslog(text: Str, today: Moment) -> Time? { parse_as("%b %e %T%.f", text, today) }

// Reads one such as Apr 13 09:00:00 2026.
pub fn parse_syslog_with_year(text: Str) -> Time? {
  from_parsed(try zone.parse("%b %e %T%.f %Y", text))
}

// Whether a word after a syslog time is its year, and not a name.
pub fn is_year(word: Str) -> Bool {
  word.size == 4 and word.parse_digits(10) is some(1970..=2099)
}

fn from_parsed(parsed: zone.ParsedTime) -> Time? {
  local = parsed.local_time()
  Time.of(local.date.at(local.time).ms() - (parsed.offset else 0) * 1000)
}

const year_2100 = 4_102_444_800_000

// Ten digits are seconds, and thirteen are milliseconds. Any other number is more likely a phone
// number or an id, and one event far in the future would dry everyone else.
fn unix_time(whole: Str, fraction: Str) -> Time? {
  if whole.size is not 10 | 13 or whole.starts_with("0") { return none }
  if fraction.is_empty() or not fraction.bytes.all(byte => byte.is_digit()) { return none }
  number = try whole.parse_digits(10)
  thousandths = try fraction.pad_end(3, '0').first_bytes(3).parse_digits(10)
  ms = if whole.size == 13 { number } else { number * 1000 + thousandths }
  if ms < year_2100 { ms } else { none }
}

// A MAC address can begin like a clock, but has five colons.
pub fn is_clock(word: Str) -> Bool {
  word.bytes is ['0'..='9', '0'..='9', ':', '0'..='9', ..] | ['0'..='9', ':', '0'..='9', ..]
    and word.count(":") < 5
}

pub fn is_offset(word: Str) -> Bool {
  word is "UTC" | "GMT"
    or word.bytes is ['+' | '-', '0' | '1', '0'..='9']
      | ['+' | '-', '0'..='9', '0'..='9', '0'..='9', '0'..='9']
      | ['+' | '-', '0'..='9', '0'..='9', ':', '0'..='9', '0'..='9']
}

// Whether text starts with a clock or a date, and so is no name. Bare digits may be someone's id.
pub fn is_when(text: Str) -> Bool {
  word = text.trim_prefix("[").cut(' ').0
  is_clock(word) or (word.bytes is ['0'..='9', _, _, _, '-', ..] and parse(word) is not none)
}

const halves_of_day = "AM PM am pm A.M. P.M. a.m. p.m."

// Zones that are also words, such as CAT and WEST, are left out.
const zone_names = """
  utc gmt ICT IST PKT WIB SGT HKT PHT JST KST AWST ACST ACDT AEST AEDT NZST NZDT BST CET CEST EET
  EEST MSK SAST EST EDT CST CDT MST MDT PST PDT AST ADT NST NDT AKST AKDT HST BRT
  """

const suffixes: Set<Text> = Set.of("{halves_of_day} {zone_names}".words().map(word => Text(word)))

fn is_offset_from_utc(word: Str) -> Bool {
  word.first_bytes(3) is "UTC" | "GMT" and word.bytes is [_, _, _, '+' | '-', '0'..='9', ..]
}

// Whether a word would change what the clock before it means.
pub fn is_suffix(word: Str) -> Bool {
  is_offset(word) or is_offset_from_utc(word) or suffixes.has(word)
}

pub fn describe(when: Time) -> Text { zone.format("%-d %b %Y, %H:%M", Moment.from_ms(when)) }

const units: List<(Int, Text)> = [
  (365 * day, "year"),
  (day, "day"),
  (hour, "hour"),
  (minute, "minute"),
  (1000, "second"),
]

// Rounds to the largest unit that fits twice, so that 36 hours isn't called two days. It's always
// two words, which `overdue.name_on` relies on to know last night's list.
pub fn describe_span(span: Span) -> Text {
  for (size, unit) in units {
    if span >= 2 * size { return "{((span + size / 2) / size).with_commas()} {unit}s" }
  }

  "{span} ms"
}
