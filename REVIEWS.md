# Reviews

## 6 January 2027, at eb7eeed

### What I tried
- 1,000 generated logs with rosters, against a model written from README.md's rules. The list's text
  and order, the faceless figures, the elephant's eye and the count of events agreed every time.
- About 100 odd lines, tables, time patterns and rosters, and servers that are off each night.
- Output through links, pipes and descriptors, to a full disk, onto the log, and from 20 runs at once.
  `-o` and `--overdue FILE` never harmed the log. The program refuses its own output as a log.
- 60,000 overdue names (8 s), a million syslog lines (1.4 s) and a million long chat lines (9 s).
- Windows of 1, 7 and 40 people in Chromium. They look right, but I had no Thai or Chinese font.

### Bugs, worst first
Each of these exits with 0 and gives no warning.

**1. A server that's off for five hours each night isn't noticed promptly when it dies at noon.**
This one beats every minute from 05:00 to midnight, and stops at noon on its 21st day:

    python3 -c 'for t in range(1775001600, 1776772801, 60):
      if t % 86400 >= 5 * 3600: print(t, "db-1 up")' > log
    still-dry log --now 2026-04-21T19:30 -o w.svg --overdue -

- Right: db-1 is listed. README.md says that "a server that's off each night keeps its face, and is
  still noticed promptly if it dies at noon", and none of its limits is about the night's length.
- Seen: after 450 missed beats, the list is empty, and db-1 is drenched, "usually back within 5 hours".
  With eight hours off it's still drenched at 23:59. With four it's listed at 12:05.
- The answer does follow README.md's rule for a habit, so the owner may have to say which of the two wins.

**2. In a table with no heading, names that begin with three digits lose them, and can become one person.**

    for d in 01 02 03 04 05 06 07 08 09 10; do echo "2026-04-$d 09:00:00,101 Silom Rd,open"; done > log
    for d in 01 02 03; do echo "2026-04-$d 09:00:00,205 Silom Rd,open"; done >> log
    still-dry log -o w.svg --overdue -

- Right: two commuters, and "205 Silom Rd · quiet for 7 days, usually back within 24 hours". This is
  README.md's form with commas, and rule 2 in NOTES.md gives each name a commuter. That's the answer
  if the times have no seconds, or if there's a heading.
- Seen: one commuter, "Silom", with 13 events, and an empty list. Likewise `081 234 5678` becomes "234".

**3. A name between tabs is cut to its first word if the time is in square brackets.**

    printf '[2026-04-%s 09:00]\tKhun Lek\thi\n' 01 02 03 04 05 06 07 08 09 10 > log
    printf '[2026-04-%s 09:00]\tKhun Noi\thi\n' 01 02 03 >> log
    still-dry log -o w.svg --overdue -

- Right: two commuters, with Khun Noi quiet for 7 days, as there are without the brackets. NOTES.md
  says that a name in a table's cell may have several words. With commas, such a line is at least refused.
- Seen: one commuter, "Khun", with 13 events, and an empty list.

**4. The scroll says that no words were logged, when they were.**

    printf 'time,name,body\n2026-04-01,Noi,hello\n2026-04-02,Noi,goodbye\n' > log
    still-dry log --now 2026-05-01 -o w.svg

- Right: “goodbye”, as it is without the heading. SPEC.md puts the last logged words underfoot, and
  nothing tells a user which titles a column of words may have.
- Seen: "(no words were logged)". The same goes for `time,host,status` and `date,from,subject`.

**5. The list can be printed onto the end of the window, which breaks the picture.**

    ln -s /dev/stdout late.txt  # as containers do with their logs
    still-dry examples/bus-stop.log --overdue late.txt > w.svg

- Right: exit code 2, which README.md gives "if the list and the window would go to the same place".
- Seen: w.svg has the list after `</svg>`, and an XML parser refuses it. The two are also printed
  together with `--overdue /proc/self/fd/1`, or with `-o /proc/self/fd/1 --overdue -`.

### For the owner to decide
These follow the rules as written, or are gaps that README.md or NOTES.md names. Each could hurt.

Someone who has stopped is left off the list:
- **A comment after a `same` line is read as names.** `same db-1 db1 # not db-2` merges db-2 into db-1.
- **A form that isn't known can make a whole rack one commuter.** A padded level, `[INFO ] db-1 up`,
  gives "[INFO". `Apr  1 09:00:00 2026 db-1` gives "2026", and `09:00:00,123,db-1,up` gives "123".
  README.md says to check the window's names, but a nightly mail only shows an empty list.
- **`left db-2 2026-12-31` hides a death in April,** and its summary already says "has left".
- **Without `--now now`, whoever wrote the last event is never overdue.** So a rack that dies all at
  once stays drenched. README.md's example of `--overdue` doesn't have that option.

Someone who hasn't stopped is listed:
- **A message's second line can dry everyone.** In an April log, `see you there, 2026-12-25` is a visit
  by "see you there", and a daily regular is then "quiet for 259 days". README.md doesn't say that a
  name may come before its time with no heading. `2125551234 after six` makes it 11 years.
- **A log in local time doesn't work with `--now now`.** Five hours behind UTC, a live server is "quiet
  for 5 hours". In Bangkok's time the run is refused, so a nightly script keeps its old list.
- **Quotes are part of a name between tabs, but not between commas.** In a log with both forms,
  `"Khun Lek"` is two people, and the earlier one dries.

Something is lost or refused:
- **A line that's cut short swallows the next event,** with no message, even if a crash left NUL bytes
  between them.
- **The shell's redirections aren't checked.** `--overdue x > x` loses the window, `-o x --overdue - > x`
  loses the list, and `--overdue - >> log` adds the list to the log. Each exits with 0.
- **With a piped log, a listed name such as `2026-04-13 standup` stops later runs** until the list is
  removed. That's the open question in NOTES.md.
