import ./events { Event }
import ./samples { crowd_of, layer_of, neighbors, on_days }
import ./times { day }
import ./viewer

test "the last words of the most overdue are painted" {
  text = layer_of(neighbors(), draw)
  expect text.contains(">“Bo on day 8”</text>")
  expect text.contains(">Bo · quiet for 22 days, usually back within 2 days</text>")
  expect text.contains(">42 events, falling from 1 Jan 1970, 00:00 at the trunk to 31 Jan 1970")
}

test "the caption ends at the moment of judgment" {
  everyone = crowd_of(on_days("Ann", [0, 1]), 9 * day)
  expect draw(everyone, places.arrange(1, 0)).text().contains("to 10 Jan 1970, 00:00 UTC at the")
}

test "every row of the words is painted, and they're whole under the pointer" {
  (repeats, is_cut) = each((5, false), (40, true))
  words = "see you at the stop tomorrow ".repeat(repeats).trim()
  text = layer_of(
    on_days("Ann", [0, 30]) + [0, 1].map(at => Event { time: at * day, name: "Bo", words }),
    draw,
  )
  scroll = viewer.only_group(text, "class='scroll'")
  expect viewer.title(scroll) == "“{words}”"
  rows = viewer.groups(scroll, "font-style='italic'").map(row => viewer.painted(row))
  expect rows.size > 1 and rows.join(" ").ends_with(if is_cut { " …" } else { "tomorrow”" })
  expect "“{words}”".starts_with(rows.join(" ").trim_suffix(" …"))
}

test "someone who never spoke is given no words" {
  silent = [0, 1].map(number => Event { time: number * day, name: "db", words: "" })
  expect layer_of(on_days("Ann", [0, 30]) + silent, draw).contains(">(no words were logged)</text>")
}

test "if nobody is overdue, the scroll greets you" {
  expect layer_of(on_days("Ann", [0, 1]), draw).contains("Nobody is overdue.")
}

test "words are painted whole until four small rows are full" {
  words = "see you at the stop tomorrow ".repeat(each(1, 3, 6, 9)).trim()
  expect typeset(words).1.join(" ") == words

  (_, rows) = typeset("x".repeat(5000))
  expect rows.size == 4 and rows[3].ends_with("…")
}
