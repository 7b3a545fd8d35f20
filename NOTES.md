# Notes

## Open questions
- **May a weekly visitor who stays for days dry after their second visit?** If they've come just twice,
  and the two stays together are as long as the wait between them (56 hours each is enough), their log
  can be the same as a server's with one outage. Rules 3 and 8 then ask for opposite things. The outage
  rule is followed as written, so they dry early until their third visit. So does someone who works
  days of over twelve hours, on their second weekend.
- **Should a habit need more than one return?** A guest who writes at 21:00 and at 09:30 the next
  morning has a habit of 13 hours. Months later the elephant still watches them, and not a daily regular
  who stopped two weeks ago. Asking for three visits would cure that, but would miss someone who came
  twice and stopped.
- **Should two like outages be left out too?** A server that beats hourly and was twice down for two
  days has a habit of two days, so its death goes unnoticed for three. That's also just how a weekday
  worker's log looks.
- **Should every line have to be in the form of the first?** Lines can mix forms, so a message's later
  line that only looks like an event is one. "66812345678 after six" is a visit by "after" in the year
  4087, which dries everyone else. Under a heading, "who, when" is a new heading, and passes in silence.
  With `--chat`, a notice that has a colon is a commuter. One form for each log would catch the first
  two, but logs of different forms could no longer be joined.
- **Should I be warned when a log may be in a form that isn't known?** These are drawn as README.md's
  forms say, and only the window's names and dates show that it's wrong:
  - A level such as INFO, a `|`, a syslog time's year or a rare zone is taken for the name.
  - In `09:00:00,123,db,up` the name is 123. If a tab follows the time but not the name, the whole
    message is the name.
  - 20260413090000 is a Unix time, in the year 2612.
- **Should there be a `--year`?** A log with no years that reaches back to this day last year is torn
  in two. Read on 6 January 2027, a syslog of January 2026 has its first week in 2027.

## Rules that must always hold
1. Every event is counted, even when crowded panes merge. No line is dropped without my being told.
2. Every name is one commuter with one ribbon, however many there are.
3. Nobody dries while they keep to their own rhythm. A weekly visitor isn't a ghost after two days,
   however much they chatter, and nobody dries during a regular break. The exceptions are a break's
   first two times, a break that keeps to no time of day or week, and a wait that passes for the one
   outage.
4. Whoever has stopped turning up loses their face, and dries further down the longer they stay away.
   Staying away longer never makes anyone wetter. A regular break doesn't delay noticing someone who
   stops at another hour.
5. The elephant looks at the most overdue figure, whose last words are underfoot. It looks at me only
   if nobody is overdue.
6. Nothing that's written in a log can break the picture, and my log is never overwritten.
7. Someone who came only once is never overdue, and never takes the elephant's eye.
8. A name's habit is a wait that it really had, and a regular who stops is noticed despite one outage,
   as README.md defines it.

## Other rules
- Someone who came only once came "lately" if that was in the last tenth of the ribbons' time.
- Names that differ only in case, in invisible characters or in the kind of gap between their words are
  one person, spelled as on their first line. People stand in order of name, and the first wins a tie
  for most overdue.
- A name is one word, unless it's in `<>` or quotes, between two lone bars, in a table's cell, or read
  with `--chat`. The first bar has to come just before it, and `<>` or quotes end it before a bar does.
- A line is unreadable if a clock or a date stands where its name should, even after a level, or if a
  plain line's time runs on into AM, PM or a common zone such as CEST. `--time-format` can read those,
  as in `'%F %T CEST'`. Someone who's really called PM or EST needs a colon, `<>`, quotes or
  `--time-format`.
- A table's heading may be repeated or changed on a later line. Words in the last column run to the
  end of the line. Any other row with more cells than its heading is unreadable, unless the table starts
  with the time and the name and has no words.
- A line with seven digits or more where its time should begin is never a heading.
- The last words are from the latest event that had any, and the later line wins a tie. Words beyond
  four rows end in "…", and a long name loses its middle. Both are whole under the pointer.
- Times are kept to the millisecond, and shown in UTC. One with no offset is in UTC.
- A date with no year, from syslog or `--time-format`, is the latest such time up to a day from the
  clock's now. A `--time-format` with no date at all puts every event on 1 January 1970.
- `--now` before the last event is refused, since some events would go uncounted.
- An event is one line. The later lines of a message, and a chat's notices, are unreadable lines unless
  they look like events. So is a line that has several events, or a heading and a row, with only
  carriage returns between them.
- A name that has only invisible characters is no name, so its line is unreadable. Words that
  are wholly invisible are no words.
- A byte that isn't UTF-8 is painted as its code, such as `\xe9`, so that such names stay apart.
- Clothes, hair and skin are drawn by lot from the name, and say nothing about the person.
- The same log and options give the same window, apart from `--now now` and dates with no year.
