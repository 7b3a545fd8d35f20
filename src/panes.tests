test "the panes fill the ribbon, and each holds the events of its own time" (
  moments: List<u8>,
  wait: u8,
) {
  seen = moments.map(moment => Time(Int(moment)))
  now = 256 + Int(wait)
  var reached = 0
  for pane in cut(seen, 0, now) {
    expect pane.first == reached and pane.end > pane.first
    expect pane.events == seen.count(time => pane.first * now <= time * 48 < pane.end * now)
    reached = pane.end
  }

  expect reached == 48
}

fn bright(seen: [Time], start: Time, now: Time) -> List<(Int, Int)> {
  cut(seen, start, now)
    .filter(pane => pane.events > 0)
    .map(pane => (Int(pane.first), Int(pane.events)))
}

expect bright([0, 1, 500, 1000], 0, 1000) == [(0, 2), (24, 1), (47, 1)]
expect bright([7, 7, 7], 7, 7) == [(47, 3)]

test "the whole of time fits on a ribbon" {
  first = -62_167_219_200_000
  last = 253_402_300_799_999
  expect bright([first, last - 1, last], first, last) == [(0, 1), (47, 2)]
}
