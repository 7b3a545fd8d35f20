test "the eyes turn down toward the figure, or else look straight out" {
  expect glance(none) == point(0, 0)
  expect glance(point(130, 2000)).x < -10 and glance(point(870, 2000)).x > 10
  expect glance(point(each(130.0, 500, 870), 2000)).y > 0
}

test "only the eyes depend on who is overdue" {
  at_you = draw(none).into_text()
  at_them = draw(point(130, 2000)).into_text()
  expect at_you != at_them
  expect at_you.cut_text("id='eye0'").0 == at_them.cut_text("id='eye0'").0
}
