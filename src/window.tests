import ./samples { crowd_of, neighbors, on_days }

test "the elephant's line of sight is drawn only if someone is overdue" {
  expect draw(crowd_of(neighbors())).count("line-of-sight") == 1
  expect draw(crowd_of(on_days("Ann", [0, 1, 2]))).count("line-of-sight") == 0
}

test "every clip and gradient that's used is defined just once" {
  svg = draw(crowd_of(neighbors())).replace("\"", "'")
  for id in Set.of(svg.split_text("url(#").list()[1..].map(rest => Text(rest.cut(')').0))) {
    expect svg.count(" id='{id}'") == 1
  }
}
