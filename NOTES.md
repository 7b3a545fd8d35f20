# Notes

## Open questions
- **When is "now"?** The spec doesn't say. It's the log's last event, so that an old log still makes
  sense and always gives the same window. A log in which everyone fell silent together needs `--now`.
- **Can someone who came only once be overdue?** They have no habit to break, so here they can't. They
  stand in pale colors, with a face, unless they came lately.
- **Who is "most overdue"?** Whoever has been quiet for the most multiples of their own habit, and not
  for the longest time. A server that missed a day of heartbeats comes before a friend who missed a
  month of Sundays.

## Rules that must always hold
1. Every event is counted, even when crowded panes merge. No line is dropped without my being told.
2. Every name is one commuter with one ribbon, however many there are.
3. Nobody dries while they keep to their own rhythm. A weekly visitor isn't a ghost after two days.
4. Whoever has stopped turning up loses their face, and dries further down the longer they stay away.
5. The elephant looks at the most overdue figure, whose last words are underfoot. It looks at me only
   if nobody is overdue.
6. Nothing that's written in a log can break the picture, and my log is never overwritten.
