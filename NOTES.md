# Notes

## Rules that must always hold
1. Every event is counted, even when crowded panes merge, and whatever the roster says. No line is
   dropped without my being told.
2. Every name is one commuter with one ribbon, however many there are. Names on one `same` line of the
   roster are one name.
3. Different names that aren't UTF-8 stay apart, unless a `same` line joins them. The exception is bytes
   that happen to form a UTF-8 space, which are a gap and no part of a name. So in GBK, a name that ends
   in 聽 matches the same name without it. Otherwise a bad byte in the words or a remark could change a
   UTF-8 name.
4. A name's habit is a wait that it really had, and a regular who stops is noticed despite one outage,
   as README.md defines it. What the roster expects takes the habit's place.
5. Nobody dries while they keep to their own rhythm, or to the one that the roster expects in its place.
   A weekly visitor isn't a ghost after two days, however much they chatter, and nobody dries during a
   regular break. The exceptions are a break's first two times, a break that keeps to no time of day or
   week, and a wait that passes for the one outage.
6. Whoever has stopped turning up loses their face, and dries further down the longer they stay away,
   unless the roster says that they've left or excuses that time.
   - Staying away longer never makes anyone wetter, so nor does a later now with the same log and roster.
     Only a longer log can: a guest may get their face back as it grows long enough to make their history
     one visit.
   - An old excuse hides nobody. Whoever stays away after their leave ends, or comes back after leaving
     and stops again, dries, unless rule 7 spares them.
   - A regular break doesn't delay noticing someone who stops at another hour, unless breaks fill over a
     fifth of their time. Those can become their habit, so a death at noon is then noticed late.
7. Someone who has left is never overdue, and never takes the elephant's eye. Nor does someone who came
   only once, unless the roster expects them.
8. The window and the overdue list agree. The list names everyone who has lost their face, once each, and
   nobody else, and nobody comes before someone more overdue. The elephant looks at the first of them,
   whose last words are underfoot. It looks at me only if nobody is overdue.
9. A roster never changes how wet anyone is whom it doesn't name, and a remark in it never changes the
   window or the list.
10. Nothing that's written in a log or a roster can break the picture, and neither is ever overwritten.
    That comes before replacing a list that also reads as the piped log or roster.
11. `--now now` never refuses an event that had already happened when it was read. That goes by the
    event's time as it's read, which is in UTC if it has no offset.

## Other rules
- UTF-8 names that differ only in case, in invisible characters or in the kind of gap between their words
  are one person.
- For a name to be between two lone bars or two tabs, the first has to come just before it, though spaces
  may pad it. If more than one thing could end a name, `<>` or quotes win, then a bar, and then a tab.
- A line is unreadable if a clock or a date stands where its name should, even after a level, or if a
  plain line's time runs on into AM, PM or a common zone such as CEST. `--time-format` can read those,
  as in `'%F %T CEST'`. Someone who's really called PM or EST needs a colon, `<>`, quotes or
  `--time-format`.
- A table's heading may be repeated or changed on a later line. Words in the last column run to the
  end of the line. If their title is in an earlier column, a row with more cells than its heading is
  unreadable. Blank cells at the end of a row don't count toward that, whatever the heading.
- A line with seven digits or more where its time should begin is never a heading.
- Last words beyond four rows end in "…", and a long name loses its middle. Both are whole under the
  pointer.
- Times are kept to the millisecond, and shown in UTC.
- A date with no year, from syslog or `--time-format`, is the latest such time up to a day from the
  clock's now, which keeps up with a piped log. A `--time-format` with no date at all puts every event
  on 1 January 1970.
- An event is one line, so a message's later lines and a chat's notices are unreadable, within README.md's
  limits. So is a line that has several events, or a heading and a row, with only carriage returns between
  them.
- A name that has only invisible characters is no name, so its line is unreadable. Words that
  are wholly invisible are no words.
- A name that isn't UTF-8 stands in order by how it's painted, and then by its bytes.
- Clothes, hair and skin are drawn by lot from the name, and say nothing about the person.
- In a roster, a name that opens a quote or `<` has to close it, just before a gap or the line's end. So
  someone called `<3` is written `"<3"`. The four keywords and a span's unit are in lower case.
- A roster's line may be indented, even a comment. A `#` still stands alone if only invisible characters
  touch it. A line with a carriage return inside it fits no form, even in a comment or a remark.
- A name may be repeated on its own `same` line, so `same NOI noi` only changes a spelling.
- An expected name with no events is spelled as on its `expect` line, unless it's on a `same` line. The
  window's description counts it among the names.
- Someone who was never seen stays pale below their waterline as they dry, so as not to look wetter.
- Someone who came only once and is expected stands drenched until they dry, like anyone with a habit.
- A roster is read before the log, and just one of its mistakes is reported.
- The same log, roster and options give the same window, apart from `--now now` and dates with no
  year.
- In the overdue list, as on the scroll, each run of gaps or control characters in a name is one space.
- The window is written before the list. So it's still there if the list can't be written, and if the
  window can't be, an earlier list stays as it was.
- If `--overdue` only turns out to be the window's own file once the window exists, as with a dangling
  link, it's refused then and the window stays saved. For either option, `/dev/stdout` counts as `-`.
