# The Ones Still Dry

This program shows who has stopped turning up. You give it a log of names and times, from a group chat
or a rack of servers, and it draws a stained glass window of a bus stop at Songkran, the Thai New Year.
Each name is a commuter, and an elephant sprays them with water. Those who keep to their own habit stand
drenched, and those who are overdue dry to clear glass. The elephant holds its last trunkful for the most
overdue. The program can also write a plain list of who is overdue, for a nightly job to send on.

## Drawing a window
Each line of a log has a time, a name and any words, as in `2026-03-01 07:16 Lek: hold the bus`. Build
the program and draw the sample log, and then open window.svg in a browser:

    stet build -o still-dry
    ./still-dry examples/bus-stop.log -o window.svg

With no file it reads standard input, and with no `-o` it prints the SVG.

## A nightly list of who is overdue
Someone is overdue once they've been quiet for more than one and a half times their usual wait, so a
weekly visitor isn't missed after two days. This command saves the window and prints the list:

    ./still-dry examples/bus-stop.log -o window.svg --overdue -

The most overdue comes first:

    Lek · quiet for 24 days, usually back within 2 days
    Mali · quiet for 10 days, usually back within 3 days

That judges everyone as of the log's last event. A nightly job should add `--now now`, or it won't notice
when everyone stops at once:

    ./still-dry examples/bus-stop.log --now now -o window.svg --overdue late.txt

Each run replaces late.txt, which is empty if nobody is overdue. A run that fails leaves the last list, so
check that the exit code is 0. If the log is in local time with no offsets, give `--now` the local time
instead, as in `--now "$(date +%FT%T)"`. Look at the window's names once before you rely on the list,
since a misread name can hide someone who has stopped. A [roster](#the-roster) can say who has two names,
who is expected, who is away and who has left.

## What's proved and what's only tested
The judging is proved, for every run that doesn't panic or run out of memory:
- Every event that's read is counted once, for its own person, and an unreadable line is never left out
  without a message.
- Each person's habit, and whether they're overdue, follow the rules below from their own events and
  from what the roster was found to say of them.
- The elephant watches the most overdue, and watches nobody only if nobody is overdue.
- The people who are chosen for the list are exactly those who are overdue, with the most overdue first.

What comes before and after the judging is only tested. That's reading the log and the roster, deciding
which spellings are one name, finding what the roster says of each person, drawing the window and wording
the list. That the log and the roster aren't overwritten is checked on each run, and that check is only
tested too.

The rest of this page is fine print. It covers [the window](#reading-the-window),
[logs](#logs), [the roster](#the-roster), [the list](#the-overdue-list),
[files and exit codes](#files-and-exit-codes), [the limits](#limits), and
[the proofs](#the-proofs-in-detail) and [the tests](#the-tests-in-detail) in detail.

## Reading the window
- **Each name is a commuter with a ribbon.** Time falls from the trunk to the roof, in 48 slots. A
  bright pane is an event, and smoky glass is silence. Events in one slot share a brighter pane, with
  their count painted on it if there's room. Rest the pointer on a pane or a figure for its numbers.
- **A name's habit** is the shortest wait that accounts for four fifths of the time between its
  events. So a burst of chatter doesn't shorten it, and a regular weekend off is part of it.
- **One outage is left out of a habit.** That's a name's longest wait, if it's more than five times as
  long as each of its other waits, and no longer than all of them together. The four fifths are then of
  the waits that remain. The ribbon still shows that silence, and every event.
- **A regular break takes the habit's place,** in drying, in who is most overdue and in "usually back
  within". Go back exactly one day from a name's last event, and exactly two. At each moment, find the
  longest wait that it began within an hour, before or after, and exactly an hour counts. If both waits
  are over one and a half habits, the shorter is a regular break. The same goes for seven and fourteen
  days back, and the longer of a daily and a weekly break counts. `--now` plays no part. So a server
  that's off each night keeps its face, and is still noticed promptly if it dies at noon, so long as its
  breaks fill no more than a fifth of its time.
- **After one and a half habits of silence,** a name is overdue, or drying, and its figure's head turns
  to clear glass with no face. After six, it's clear to the feet.
- **Someone who came only once** has no habit and is never overdue. They stand in pale colors, unless they
  came lately, which means in the last tenth of the ribbons' time. A name came only once if its whole
  history, first event to last, fits in both twelve hours and a hundredth of the log, and exactly fitting
  counts. With 100 events or more, it has to fit in half an hour too. The log runs from its first event to
  its last, whatever `--now` is.
- **A thread of gold** runs from the elephant's eye to whoever has missed the most habits. Their last
  words are on the scroll below. If nobody is overdue, it looks at you.

Silences are judged as of the log's last event, unless you give `--now now` or a time:

    ./still-dry examples/bus-stop.log --now 2026-04-20 -o later.svg

A log with an event after that time is refused. "now" is the moment when the whole log has been read, so a
live log can be piped in. That goes by this machine's clock, and a time with no offset is taken to be in
UTC.

## Logs
Each line has a time, a name and any words. The lines can be in any order, and in any of these forms:

    2026-04-13 09:00 Noi: morning all
    [2026-04-13T16:05:00+07:00] <Auntie Som> who wants coffee?
    1776071400 db-1 heartbeat
    Apr 13 09:15:00 web-2 sshd[71]: session opened
    2026-04-13 09:16:00,123 - WARNING - db-2 slow
    2026-04-13 09:18 | Khun Lek | between bars
    2026-04-13 09:20,Khun Lek,"commas, or tabs"

A time with no offset is in UTC. A name is one word, unless it's in `<>` or quotes, between two lone bars
or two tabs, in a table's cell, or read with `--chat`. A plain line is one that isn't a table's row.

On a plain line, one level before the name is passed over, and so is any lone `-` or `|` beside it or in
its place. A level is TRACE, DEBUG, INFO, NOTICE, WARN, WARNING, ERROR, CRITICAL or FATAL, in capitals,
bare or in square brackets, with or without a colon after it. Whatever follows a level is taken for the
name, and a line with nothing left is unreadable. Someone who's really called INFO needs `<>` or quotes.
None of this applies to tables or `--chat`.

On a plain line, a four-digit word from 1970 to 2099, just after a syslog time, is its year, as in
`Jan  2 09:00:00 2025 web-1 up`. Someone really called that needs `<>` or quotes. Any other number is a
name, and so is a year after a level or after the time's closing bracket. The line is unreadable if its
year has no such date. A table or `--chat` needs `--time-format '%b %e %T %Y'` to read the year.

Here ⇥ is a tab:
- **On a plain line, a name between two tabs may have spaces,** as in `[2026-04-01 09:00]⇥Khun Lek⇥hi`.
  A level is still passed over, and `<>`, quotes or a first word that ends in a colon still end the name.
  With no second tab it's one word. Otherwise all that's between the tabs is the name. A tab just after the
  time makes the line a table's row, unless the time has brackets or a syslog year.
- **With no heading, `2026-04-01 09:00⇥Noi: hello there` reads as with a space for the tab.** That has to
  be the line's only tab, just after its time, and the next word has to end in a colon. Otherwise such a
  line is a table's row.

A name with any byte that isn't UTF-8 matches only the very same bytes, in the log or the roster, so case
counts in it. Each such byte is shown as its code, such as `\xe9`, though that code in a roster doesn't
match it.

A bare number, in a log or in `--now`, is a Unix time only if it has exactly ten digits before any
fraction (seconds) or thirteen (milliseconds), doesn't begin with 0, and is before the year 2100. Any
other is no time, even `20260413` or `20260413090000`, though `--time-format` can read those in a log.

A table's columns can be in any order if it has a heading, such as `user,message,timestamp`. These
titles are known, in any case, and a heading needs one for the time and one for the name:

| Column | Titles, best first |
|-|-|
| time | time, timestamp, datetime, when, ts, date |
| name | name, who, user, author, sender, from, host |
| words | words, message, msg, text, content |

The best title wins, wherever its column is, so under `time,host,user` the name is the user. Of two
columns with one title, the left wins. With no known title for words, as in `time,host,status`, they're
whatever follows both the time and the name, to the line's end. Any earlier column is then left out. A row
with more cells than such a heading is unreadable, unless it starts with the time and the name.

For a chat export, `--chat` takes everything up to the colon as the name, and `--time-format` takes a
strptime pattern:

    echo '13/04/2026, 09:00 - Auntie Noi: hello' |
      ./still-dry --chat --time-format '%d/%m/%Y, %H:%M' --skip-unreadable > chat.svg

A line that isn't an event stops the run, unless `--skip-unreadable` is given, which says how many it
left out.

## The roster
`--roster FILE` says what the log can't know. Its lines come in any order. Blank ones, and those that
begin with `#`, are ignored.

    same Noi "Auntie Noi" noi_w
    expect backup 24h  # a remark
    away Mali 2026-04-10 2026-04-20
    left old-1 2026-04-06

On any line, a `#` that stands alone, outside quotes and `<>`, begins a remark that's ignored to the
line's end. Someone who's really called `#` needs quotes or `<>`.

A name is one word, or is in double quotes or `<>`, and matches as the log's names do. A time is one
word, as `--now` takes it, but not "now". A date alone means the midnight that starts it for FROM, and
otherwise the midnight that ends it, in UTC.

- **`same NAME NAME…`** makes names one commuter, spelled and placed as the first. Their events and last
  words are judged together, and other lines may use any of the names.
- **`expect NAME SPAN`** takes the place of the habit and of any regular break, even for someone who
  came only once. SPAN is a whole number and s, m, h or d, from a second to 3650 days. An expected name
  with no events is "never seen". It has a wholly smoky ribbon, is silent from the log's first event,
  and stands in pale colors until it dries.
- **`away NAME FROM TO`** excuses that time. Whatever part of it lies between their last event and now
  doesn't count toward drying, or toward who is most overdue. Time that leaves share is excused once,
  and someone who was already drying stays as dry. The scroll gives the whole silence and the excused
  part. Habits, panes and who came lately don't change.
- **`left NAME TIME`** means that they never dry or take the eye, even if they're expected. Wherever
  they would have been drying, they stand in pale colors with a face, and their summary ends in "has
  left". An event of theirs that's later than TIME cancels the line.

The exit code is 2, and nothing is written, if the roster can't be opened or has a mistake, even with
`--skip-unreadable`. It's a mistake if a line fits none of the four forms, if a FROM isn't before its TO,
if a name is on two `same` lines, or if a commuter has a second `expect` or `left`. The message gives the
line's number, or the later one in a clash.

## The overdue list
`--overdue FILE` also saves a list in plain UTF-8 text, with a line for each commuter who is drying:

    backup · quiet for 12 days, expected every 2 days
    Khun Noi · quiet for 3 days, usually back within 24 hours
    Mali · quiet for 9 days (7 days excused), usually back within 24 hours

Each is the scroll's last line for that person, with the name whole. Whoever has missed the most habits
comes first, and those who tie go in the order in which they stand. The new list replaces the last one,
and is empty if nobody is overdue. The exit code is 0 either way.

`--overdue -` prints the list instead, and needs `-o` to save the window in a file.

## Files and exit codes
The exit code is 1 for a bad or empty log, and 2 for a bad option or file. It's 3 if the window or the
list couldn't be written, and the message then names the file. If the log, the roster or an option is
refused, there's no new list, and an earlier one stays as it was.

These checks are made on each run, and the exit code is 2 if one fails:
- The list and the window can't go to the same place.
- Neither `-o` nor `--overdue` can be the log or the roster, by any name or link, or by `< log`.
- A log or a roster that comes through a pipe can't be recognized. So `-o` then replaces only an earlier
  window or an empty file, and `--overdue` replaces only an earlier list or an empty file.

## Limits
### Habits
No log can always tell a visit or an absence from a rhythm.
- A guest who comes back the next day has a habit, and so can take the elephant's eye. One who is
  drying after a brief visit gets their face back if the log grows long enough to make that one visit.
- Two outages of like length may make a habit, and so does one that's longer than the rest of the
  name's history.
- A break may dry a figure the first two times, and again after it has been skipped or cut short. One
  that keeps to no time of day or week may dry it every time.
- Breaks that fill over a fifth of a name's time, such as five hours each night, can become its habit.
  A death at noon is then noticed late.
- A death at the start of a regular break, or within an hour of that, is noticed later.
- A break can pass for an outage until it has happened twice. So a weekly visitor who stays for
  well over two days at a time may dry early between their second visit and their third. So may
  someone who works days of over twelve hours, on their second weekend.
- One very early event, as from a clock that reset, can make a habit of years.

### The moment of judgment
- Without `--now`, whoever wrote last is never overdue.
- A log in local time with no offsets needs `--now` in local time too.

### Misread lines
A log may mix forms, and there's no warning of one that isn't known, so check the window's names and
dates.
- A message's later line that looks like an event is taken for one, and so is a chat's notice with a
  colon. In a table, a line such as `who, when` is taken for a new heading.
- With `--skip-unreadable`, the first line of a quoted two-line message can count as someone else's visit.
- With no heading, `2026-04-01 09:00:00,101 Silom Rd,open` gives the name "Silom", and `2026-04-01 12`, a
  tab and `present` gives "present". In `09:00:00,123,db,up` the name is 123.
- A rare zone is taken for the name, and so is the first word of a message that comes just after a level.
- Tabs can make a name of too much. With ⇥ for a tab, `[2026-04-01 09:00]⇥db-1 disk full⇥95%` gives the name
  "db-1 disk full". After `2026-04-01 09:00⇥`, the whole next cell is the name, even if it's INFO,
  `Noi hello there` or `Khun Noi: hello`.
- With `--chat`, a 12-hour clock needs `%I:%M %p`, or names begin with "am" and "pm".
- A number that fits the rule for a Unix time is taken for one, whatever it really is.
- There's no `--year`, so a log with no years that reaches back to this day last year is torn in two.
- In another encoding, bytes that happen to be UTF-8 are taken for it. So if they form a space they still
  end a word, and a name that's wholly such bytes matches as any other does. Convert the log with `iconv`
  to avoid that.

### Rosters
- `--now` plays no part in `left`, so **a line that's written ahead of time hides an earlier death.**
- Any other name with no events isn't drawn and is no error, so a misspelled `away` or `left` does
  nothing.
- Once someone is back, their time away is a wait like any other, and may become their habit. `expect`
  overrides that.
- **A remark's `#` has to stand alone, since `#general` is still a name.** So `same db-1 db1 #not db-2`
  merges db-2 into db-1, with no warning.
- A name that's expected but never seen isn't overdue until one and a half spans after the log's first
  event.
- A second `--roster` drops the first.

### Files
- The shell's own `>` and `>>` aren't checked, so they can still overwrite the log, the roster or an output.
- `--overdue` won't replace a list that also reads as what's piped in. It reads as a log if any name is
  like `2026-04-13 standup`, and as a roster if every name begins with `#`. Remove that list first, or
  give the input as a file.
- If `--overdue` names a link to standard output, the list is printed after a printed window.

### Size
- A million events take about a second, or several with `--time-format`.
- Every name is drawn, at some 20 KB each, so you'll need to zoom beyond about forty, and thousands make a
  file that's slow to open.
- Long names that differ only in the middle can get the same plate.

## The proofs in detail
Each of these holds on every run that doesn't panic or run out of memory.

**The log**
- Every event that's read is counted once. An unreadable line stops the run, unless
  `--skip-unreadable` is given, and then a message is printed.
- A line is passed over in silence only if it looks blank or like a table's heading, and has no carriage
  return inside it.
- Each name is one person, and so are all the names on a `same` line. A person has all of their own
  events, in order of time, and no others.
- People stand in order of name. Each is spelled as on their first line, unless a `same` line renames them.
- A person's last words are from their own latest event that had any, and the later line wins a tie.
- The ribbons' time runs from the first event to the chosen now, or else to the last event. A log
  that could be read is refused exactly when it has no events, or has one after the chosen now.
- With `--now now`, that's a time that the clock gave after the whole log had been read.
- Neither the window nor the list is saved or printed until the log and any roster have been read.

**The panes**
- A name's panes fill its ribbon with no gap or overlap, and add up to the number of its events. Each
  holds just the events of its own time, and a bright pane is one slot long.

**Habits and drying,** for a name with no `expect`, `away` or `left` line
- A name has no habit exactly when it came only once, by the rule above. Such a name is pale, unless it
  came lately.
- A habit is a wait that the name really had. It follows the four-fifths rule, on all of the name's
  own waits but an outage. A name's silence runs from its own last event to now.
- A regular break takes the habit's place exactly by the rule above, here and for the elephant.
  Nobody dries during a break if they took one at least as long, at that time, on both of the last two
  days or in both of the last two weeks.
- A name is drying exactly when its silence is over one and a half habits, and is wholly dry exactly
  from six. That it dries by degrees in between is only tested.
- Nobody dries within the shortest wait that they've had. If one wait was over half of a name's
  history, no silence up to that long dries it.
- A name with a habit is drying once it has been silent for twice its longest wait, or for a third as
  long as its outage. That needn't be prompt: breaks that fill over a fifth of its time can become the
  habit. With five hours off each night, a death at noon then goes unnoticed until the evening.

**The roster**
- A name with no `expect`, `away` or `left` line is judged from its events just as with no roster.
- Everyone who's expected is a commuter, and their habit is the span. Nobody else is there without an
  event. One who was never seen is silent from the log's first event, and is pale until they dry.
- The excused time is exactly the part of the silence that's in any leave, counted once. Only the rest
  counts toward drying and toward who is most overdue. Nobody starts to dry, or dries further, during
  a leave.
- Someone has left exactly when they have a `left` line and no later event. They never dry, and are pale
  wherever they would have been drying.
- Once their leaves are over, anyone with a habit dries after a silence of over one and a half habits,
  unless they've left and not come back. An earlier absence may have become that habit.

**A later now,** with the same log, and the same roster or none
- It never stops anyone drying, or makes them less dry. That it never turns a pale figure into a drenched
  one is only tested.

**The elephant**
- It watches nobody exactly when nobody is drying. Otherwise it watches the drying person who has
  missed the most habits, and the first of them in a tie. It never watches someone who has left, or a
  name that came only once and isn't expected.

**The overdue list**
- It has everyone who is drying, once each, and nobody else.
- The first is whoever the elephant watches. Nobody comes before someone who has missed more habits, and
  those who tie are in the order in which they stand.

## The tests in detail
These jobs are only tested.
- **Reading a line** finds its time, name and words, and whether it's blank or a heading. Generated logs
  are read back in eight forms, and hundreds of spellings of a time are each read rightly or refused.
  Levels, dashes, bars, tabs, syslog years and bare numbers are generated too.
- **Reading the roster** finds its lines, its mistakes, and which commuter each line is about. Generated
  rosters are compared with a slow model, in several orders, and with the same log and no roster.
  Generated lines say the same with a remark as without.
- **The command** looks at every line, passes on the options and each stage's results, and words the
  messages. Live logs are compared with the same log as a file. The guards on files are tried with real
  links and pipes.
- **Matching names** decides which spellings are one name, and the proofs take that from the same
  function as the code. That names which aren't UTF-8 stay apart is tested on generated bytes, and on
  names in four old encodings.
- **The drawing** is tested by reading the finished SVG back, on sample crowds. The tests check where the
  eyes, the thread, the sunlight and the scroll point, each figure's colors, face and waterline, and
  each pane's place, color and count. They don't render it, or check the ornament. A strict XML parser
  checks that text from a log or a roster can't break the picture.
- **The list's text** is tested, and so is telling an earlier list from a piped log or roster. On
  generated logs and rosters, its names are compared with the window's faceless figures, and its first
  line with the scroll.
