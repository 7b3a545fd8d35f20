test "everyone fits in the window, and nobody hides anyone else" {
  people = each(1, 2, 7, 11, 12, 13, 40, 41, 500)
  watched = each(0, people / 2, people - 1)
  found = arrange(people, watched)
  expect found.row(watched) == 0

  width = figure_width * found.scale()
  height = (figure_height + plate_height) * found.scale()
  for lane in 0..people {
    feet = found.feet(lane)
    expect frame.left <= feet.x - width / 2 and feet.x + width / 2 <= frame.right
    expect found.above(lane, figure_height).y > top - 0.001 and feet.y < bottom
    for other in 0..lane {
      apart = (found.feet(other) - feet).abs()
      expect apart.x > width - 0.001 or apart.y > height - 0.001
    }
  }
}

expect arrange(7, none).rows == 1
expect arrange(40, none).rows == 3

test "neighbors differ in color, except in a great crowd" {
  expect arrange(45, none).jewel(0) != arrange(45, none).jewel(1)
  expect arrange(200, none).jewel(0) == arrange(200, none).jewel(1)
}
