# Reviews

## 6 January 2027, at eb7eeed

### What I tried
- 1,000 generated logs with rosters, against a model written from README.md's rules. The list's text
  and order, the faceless figures, the elephant's eye and the count of events agreed every time.
- About 100 odd lines, tables, time patterns and rosters, and servers that are off each night.
- Output through links, pipes and descriptors, to a full disk, onto the log, and from 20 runs at once.
  `-o` and `--overdue FILE` never harmed the log. The program refuses its own output as a log.
- 60,000 overdue names (8 s), a million syslog lines (1.4 s) and a million long chat lines (9 s).
- Windows of 1, 7 and 40 people in Chromium. They look right, but I had no Thai or Chinese font.

### Bugs, worst first
Each of these exits with 0 and gives no warning.

**1. A server that's off for five hours each night isn't noticed promptly when it dies at noon.**
This one beats every minute from 05:00 to midnight, and stops at noon on its 21st day:

    python3 -c 'for t in range(1775001600, 1776772801, 60):
      if t % 86400 >= 5 * 3600: print(t, "db-1 up")' > log
    still-dry log --now 2026-04-21T19:30 -o w.svg --overdue -

- Right: db-1 is listed. README.md says that "a server that's off each night keeps its face, and is
  still noticed promptly if it dies at noon", and none of its limits is about the night's length.
- Seen: after 450 missed beats, the list is empty, and db-1 is drenched, "usually back within 5 hours".
  With eight hours off it's still drenched at 23:59. With four it's listed at 12:05.
- The answer does follow README.md's rule for a habit, so the owner may have to say which of the two wins.

**2. In a table with no heading, names that begin with three digits lose them, and can become one person.**

    for d in 01 02 03 04 05 06 07 08 09 10; do echo "2026-04-$d 09:00:00,101 Silom Rd,open"; done > log
    for d in 01 02 03; do echo "2026-04-$d 09:00:00,205 Silom Rd,open"; done >> log
    still-dry log -o w.svg --overdue -

- Right: two commuters, and "205 Silom Rd · quiet for 7 days, usually back within 24 hours". This is
  README.md's form with commas, and rule 2 in NOTES.md gives each name a commuter. That's the answer
  if the times have no seconds, or if there's a heading.
- Seen: one commuter, "Silom", with 13 events, and an empty list. Likewise `081 234 5678` becomes "234".

**3. A name between tabs is cut to its first word if the time is in square brackets.**

    printf '[2026-04-%s 09:00]\tKhun Lek\thi\n' 01 02 03 04 05 06 07 08 09 10 > log
    printf '[2026-04-%s 09:00]\tKhun Noi\thi\n' 01 02 03 >> log
    still-dry log -o w.svg --overdue -

- Right: two commuters, with Khun Noi quiet for 7 days, as there are without the brackets. NOTES.md
  says that a name in a table's cell may have several words. With commas, such a line is at least refused.
- Seen: one commuter, "Khun", with 13 events, and an empty list.

**4. The scroll says that no words were logged, when they were.**

    printf 'time,name,body\n2026-04-01,Noi,hello\n2026-04-02,Noi,goodbye\n' > log
    still-dry log --now 2026-05-01 -o w.svg

- Right: “goodbye”, as it is without the heading. SPEC.md puts the last logged words underfoot, and
  nothing tells a user which titles a column of words may have.
- Seen: "(no words were logged)". The same goes for `time,host,status` and `date,from,subject`.

**5. The list can be printed onto the end of the window, which breaks the picture.**

    ln -s /dev/stdout late.txt  # as containers do with their logs
    still-dry examples/bus-stop.log --overdue late.txt > w.svg

- Right: exit code 2, which README.md gives "if the list and the window would go to the same place".
- Seen: w.svg has the list after `</svg>`, and an XML parser refuses it. The two are also printed
  together with `--overdue /proc/self/fd/1`, or with `-o /proc/self/fd/1 --overdue -`.

### For the owner to decide
These follow the rules as written, or are gaps that README.md or NOTES.md names. Each could hurt.

Someone who has stopped is left off the list:
- **A comment after a `same` line is read as names.** `same db-1 db1 # not db-2` merges db-2 into db-1.
- **A form that isn't known can make a whole rack one commuter.** A padded level, `[INFO ] db-1 up`,
  gives "[INFO". `Apr  1 09:00:00 2026 db-1` gives "2026", and `09:00:00,123,db-1,up` gives "123".
  README.md says to check the window's names, but a nightly mail only shows an empty list.
- **`left db-2 2026-12-31` hides a death in April,** and its summary already says "has left".
- **Without `--now now`, whoever wrote the last event is never overdue.** So a rack that dies all at
  once stays drenched. README.md's example of `--overdue` doesn't have that option.

Someone who hasn't stopped is listed:
- **A message's second line can dry everyone.** In an April log, `see you there, 2026-12-25` is a visit
  by "see you there", and a daily regular is then "quiet for 259 days". README.md doesn't say that a
  name may come before its time with no heading. `2125551234 after six` makes it 11 years.
- **A log in local time doesn't work with `--now now`.** Five hours behind UTC, a live server is "quiet
  for 5 hours". In Bangkok's time the run is refused, so a nightly script keeps its old list.
- **Quotes are part of a name between tabs, but not between commas.** In a log with both forms,
  `"Khun Lek"` is two people, and the earlier one dries.

Something is lost or refused:
- **A line that's cut short swallows the next event,** with no message, even if a crash left NUL bytes
  between them.
- **The shell's redirections aren't checked.** `--overdue x > x` loses the window, `-o x --overdue - > x`
  loses the list, and `--overdue - >> log` adds the list to the log. Each exits with 0.
- **With a piped log, a listed name such as `2026-04-13 standup` stops later runs** until the list is
  removed. That's the open question in NOTES.md.

## 7 January 2027, at 0f509bb

The code hasn't changed since the review above, so its bugs still stand. This one looks elsewhere.

### What I tried
- A log that's being written during the run, as a file and through a pipe, and the same log twice.
- About 45 time patterns, 30 odd tables and chat lines, 20 rosters, and names in other scripts and
  encodings. Repeated and empty options, closed streams, named pipes and a private list's permissions.
- Ten or twelve weeks of four schedules with breaks, judged during each break, and clocks that reset.
- Lines of several megabytes, rosters of 300,000 lines and 50 MB of random bytes. Nothing panicked, and
  the slowest run, on 300,000 long lines with `--time-format`, took 11 s.
- Windows of 4, 16 and 150 people in Chromium, with Cyrillic, Arabic, Hebrew and emoji. The words fit,
  and in the first two the pointer reaches each figure and bright pane, except under the gold thread.
  There's still no Thai or Chinese font here.

### Bugs, worst first

**1. `--now now` refuses a live log that's piped in, though none of its events is in the future.**

    { echo "$(date +%s) db-1 up"; sleep 2; echo "$(date +%s) db-1 up"; } |
      still-dry --now now -o w.svg --overdue late.txt

- Right: exit code 0, a window and a new list. Each event had happened by the time that it was read, and
  TICKET.md says that the list works with all the other options and with a log on standard input.
- Seen: exit code 2, "--now is before the log's last event", and no window or list. So a nightly script
  is left with last night's list. `cat log | still-dry --now now` fails in the same way, on a log of two
  million lines that's being added to. Given as a file, that log was never refused.

**2. Names in an encoding other than UTF-8 can become one person.** These are Leo and Lena, in Shift JIS:

    { printf '2026-04-%s,レオ,hi\n' 01 02 03 04 05 06 07 08 09 10
      printf '2026-04-%s,レナ,hi\n' 01 02 03; } | iconv -f UTF-8 -t SHIFT_JIS > log
    still-dry log -o w.svg --overdue -

- Right: two commuters, with the second quiet for 7 days, as there are in UTF-8. NOTES.md says that such
  bytes are painted as their codes "so that such names stay apart".
- Seen: one commuter with 13 events, an empty list, exit code 0 and no warning. The Thai names ชลดา and
  ชลตา merge too, in TIS-620.

**3. A quoted message of two lines is counted as a visit by someone whom it mentions.**

    { echo time,message,user; printf '2026-04-%s,hi,Lek\n' 01 02 03
      printf '2026-04-10,"get well soon, Lek\nwe miss you",Noi\n'; } > log
    still-dry log --skip-unreadable --now 2026-04-11 -o w.svg --overdue -

- Right: "Lek · quiet for 8 days, usually back within 24 hours", whether Noi's row is read or skipped.
  It's valid CSV, and the message's first line has no `user` cell. README.md warns only of later lines.
- Seen: Lek is drenched, with four events, and the list is empty. The exit code is 0, and the only
  warning is that line 6, "we miss you", was skipped. Without the option, the refusal recommends it.

**4. After a date with no clock, a name of two digits is taken for the hour if a tab follows it.**

    { printf '2026-04-%s 12\tpresent\n' 01 02 03 04 05 06 07 08 09 10
      printf '2026-04-%s 14\tpresent\n' 01 02 03; } > log
    still-dry log -o w.svg --overdue -

- Right: "14 · quiet for 7 days, usually back within 24 hours", as it is with a space for the tab. With
  the tab, a name such as 41 or Noi is read rightly.
- Seen: one commuter, "present", with 13 events, an empty list, exit code 0 and no warning.

### For the owner to decide
These follow the rules as written, or no rule covers them. Each could hurt.

Someone who has stopped is left off the list:
- **One line from a clock that reset hides a death for decades.** Add `1970-01-01 00:00:12 pi-3 booted`
  to ten days of hourly beats, and pi-3 is "usually back within 56 years", and unlisted after 234 days
  of silence. One hello a year before a month of daily visits does the like. README.md names this limit.
- **`expect` never catches a dead job in a log that's rotated often.** With `expect backup 24h` and one
  day's log, backup is "never seen" but isn't listed, however long ago it stopped.
- **A heading can make a whole rack one commuter.** `time,host,user,message` gives "root", and
  `time,host,name,value` gives "cpu". No page says which titles are known, or which wins. `hostname`
  isn't known, so with `--skip-unreadable`, `timestamp,level,hostname,message` gives "INFO".

Someone who hasn't stopped is listed:
- **A job that runs every five hours, but never on Sundays, is listed every Sunday,** 12 times in 12.
  With random waits of one to three hours it's 10 in 12. The break keeps to its time of the week, so rule
  3 in NOTES.md seems to cover it, but the last event before it moves by more than README.md's hour.
- **README.md's `--chat` example splits people in two if the export has a 12-hour clock.** With
  `01/04/2026, 9:00 am - Noi: hi`, there's "am - Noi" and "pm - Noi", and either can dry.
- **Joining two copies of a log can give a guest the elephant's eye.** Fifty messages in one morning
  become 100, and the guest is "quiet for 98 days, usually back within 2 minutes".

Something is lost or refused:
- **A second `--roster` drops the first,** with no message, so someone who has left is listed again.
- **A table with the heading `date,time,name,message` is refused,** even with `--time-format '%F,%H:%M'`.
  With `'%H:%M'` it's accepted, but its dates are lost. `timestamp,host,time` is refused too, where the
  last column is how long something took.
- **Full host names can all get the same plate.** Sixteen like `srv-prod-eu-07-backend.example.com` each
  read "srv-prod-…mple.com". They differ only under the pointer, on the scroll and in the list.
