// Runs the command on visits, outages and regular breaks, and looks at who dries.
import server/scenarios
import ./commands { window_of, with_tool }
import ./samples { beats }
import ./times { hour, minute }
import ./viewer { look_of, summary_of }

const mali_stops_coming = """
  2026-04-01 08:00 Mali morning
  2026-04-02 08:00 Mali morning
  2026-04-03 08:00 Mali see you tomorrow
  2026-04-13 09:00 Noi happy new year
  """

test "a guest's one conversation doesn't take the elephant's eye" with scenarios {
  with_tool(() => {
    svg = window_of("""
      2026-01-05 09:00 Guest is this the cycling club?
      2026-01-05 09:40 Guest oops, wrong group
      {mali_stops_coming}
      """)
    expect summary_of(svg, "Guest").starts_with("2 events, one visit,")
    expect look_of(svg, "Guest") == "pale"
    expect svg.contains("looks at Mali.") and svg.contains(">“see you tomorrow”</text>")
  })
}

test "a visit can last twelve hours, and no longer" with scenarios {
  with_tool(() => {
    svg = window_of("""
      2026-01-05 09:00 Longer hello
      2026-01-05 09:00 Twelve hello
      2026-01-05 21:00 Twelve bye
      2026-01-05 21:01 Longer bye
      {mali_stops_coming}
      """)
    expect summary_of(svg, "Twelve").starts_with("2 events, one visit,")
    expect summary_of(svg, "Longer").starts_with("2 events, usually back within 12 hours,")
    expect svg.contains("looks at Longer.")
  })
}

test "a hundred events are a record, and 99 are a visit" with scenarios {
  with_tool(() => {
    svg = window_of(
      beats("2026-01-05T09:00", 100, minute, "old-100")
        + beats("2026-01-05T09:00", 99, minute, "old-99")
        + mali_stops_coming
    )
    expect summary_of(svg, "old-99").starts_with("99 events, one visit,")
    expect summary_of(svg, "old-100").starts_with("100 events, usually back within 60 seconds,")
    expect svg.contains("looks at old-100.")
  })
}

test "a server that dies is noticed, despite one outage" with scenarios {
  with_tool(() => {
    lines = beats("2026-04-01", 25, hour, "db-1 ok") + beats("2026-04-04", 85, hour, "db-1 ok")
    svg = window_of(lines, "--now 2026-04-08T00:00")
    expect summary_of(svg, "db-1").starts_with("110 events, usually back within 60 minutes,")
    expect look_of(svg, "db-1") == "clear to the feet"
    expect svg.contains("looks at db-1.")

    // The ribbon has every event, and the outage is still a silence on it.
    panes = svg.split_text("data-events='").filter_map(rest => rest.cut('\'').0.to_int())
    expect panes.sum() == 110
    expect panes.count(events => events > 0) == 7 + 25  // The slots are 3.5 hours long.
  })
}

test "the week between two chatty visits isn't an outage" with scenarios {
  with_tool(() => {
    lines = beats("2026-04-01T09:00", 13, 5 * minute, "Chai chatter")
      + beats("2026-04-08T09:00", 13, 5 * minute, "Chai chatter")
    svg = window_of(lines, "--now 2026-04-10T10:00")
    expect summary_of(svg, "Chai").starts_with("26 events, usually back within 7 days,")
    expect look_of(svg, "Chai") == "drenched"
    expect svg.contains("looks at you.")
  })
}

test "an outage is over five times each other wait, and no more than their total" with scenarios {
  with_tool(() => {
    lines = beats("2026-04-13T00:00", 4, hour, "Ann")
      + beats("2026-04-13T09:00", 4, hour, "Ann")
      + beats("2026-04-13T01:00", 4, hour, "Bo")
      + beats("2026-04-13T09:00", 4, hour, "Bo")
      + beats("2026-04-13T01:00", 4, hour, "Cat")
      + beats("2026-04-13T10:00", 3, hour, "Cat")
    svg = window_of(lines, "--now 2026-04-13T14:00")
    expect summary_of(svg, "Ann").starts_with("8 events, usually back within 60 minutes,")
    expect summary_of(svg, "Bo").starts_with("8 events, usually back within 5 hours,")
    expect summary_of(svg, "Cat").starts_with("7 events, usually back within 6 hours,")
    expect look_of(svg, "Ann") == "drying"
    expect look_of(svg, each("Bo", "Cat")) == "drenched"
    expect svg.contains("looks at Ann.")
  })
}

// A server that beats hourly, and is off from 01:00 to 05:00. Its log ends as its third break
// begins.
fn nightly_server() -> Text {
  beats("2026-04-06T00:00", 2, hour, "db-1 ok")
    + beats("2026-04-06T05:00", 21, hour, "db-1 ok")
    + beats("2026-04-07T05:00", 21, hour, "db-1 ok")
}

test "a server keeps its face through its nightly break" with scenarios {
  with_tool(() => {
    svg = window_of(nightly_server(), "--now 2026-04-08T04:00")
    expect summary_of(svg, "db-1").starts_with("44 events, usually back within 4 hours,")
    expect look_of(svg, "db-1") == "drenched"
    expect svg.contains("looks at you.")
  })
}

test "a server that doesn't come back from its break dries" with scenarios {
  with_tool(() => {
    svg = window_of(nightly_server(), "--now 2026-04-08T07:01")
    expect summary_of(svg, "db-1").starts_with("44 events, usually back within 4 hours,")
    expect look_of(svg, "db-1") == "drying"
    expect svg.contains("looks at db-1.")
    expect svg.contains(">db-1 · quiet for 6 hours, usually back within 4 hours</text>")
  })
}

test "a server with a nightly break is noticed promptly if it dies at noon" with scenarios {
  with_tool(() => {
    lines = nightly_server()
      + beats("2026-04-08T05:00", 21, hour, "db-1 ok")
      + beats("2026-04-09T05:00", 8, hour, "db-1 ok")
    svg = window_of(lines, "--now 2026-04-09T14:00")
    expect summary_of(svg, "db-1").starts_with("73 events, usually back within 60 minutes,")
    expect look_of(svg, "db-1") == "drying"
    expect svg.contains("looks at db-1.")
  })
}

test "breaks that fill over a fifth of the time become the habit, even at noon" with scenarios {
  with_tool(() => {
    (hours_off, habit, look) = each((4, "60 minutes", "drying"), (5, "5 hours", "drenched"))
    days = List.filled_by(11, at => {
      count = if at < 10 { 25 - hours_off } else { 13 - hours_off }
      beats("2026-04-{10 + at}T0{hours_off}:00", count, hour, "db-1 ok")
    })

    svg = window_of(days.join(""), "--now 2026-04-20T15:00")
    expect summary_of(svg, "db-1").contains("usually back within {habit},")
    expect look_of(svg, "db-1") == look
  })
}

test "a shop keeps its face on Sunday" with scenarios {
  with_tool(() => {
    weeks = ["06", "13", "20"].map(monday => beats("2026-04-{monday}", 24, 6 * hour, "shop open"))
    svg = window_of(weeks.join(""), "--now 2026-04-26T18:00")
    expect summary_of(svg, "shop").starts_with("72 events, usually back within 30 hours,")
    expect look_of(svg, "shop") == "drenched"
    expect svg.contains("looks at you.")
  })
}

test "a break is regular if it began within an hour of that time on both days" with scenarios {
  with_tool(() => {
    lines = beats("2026-04-06T00:00", 6, hour, "Ann")
      + beats("2026-04-06T09:00", 23, hour, "Ann")
      + beats("2026-04-07T10:00", 21, hour, "Ann")
      + beats("2026-04-06T00:00", 5, hour, "Bo")
      + "2026-04-06 04:59 Bo\n"
      + beats("2026-04-06T09:00", 22, hour, "Bo")
      + beats("2026-04-07T09:00", 22, hour, "Bo")
      + beats("2026-04-06T00:00", 31, hour, "Cat")
      + beats("2026-04-07T10:00", 21, hour, "Cat")
    svg = window_of(lines, "--now 2026-04-08T09:00")
    expect summary_of(svg, "Ann").starts_with("50 events, usually back within 3 hours,")
    expect summary_of(svg, "Bo").starts_with("50 events, usually back within 60 minutes,")
    expect summary_of(svg, "Cat").starts_with("52 events, usually back within 60 minutes,")
    expect look_of(svg, "Ann") == "drenched"
    expect look_of(svg, each("Bo", "Cat")) == "drying"
    expect svg.contains("looks at Bo.")
  })
}
