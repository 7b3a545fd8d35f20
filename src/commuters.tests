import ./samples { crowd_of, layer_of, neighbors, on_days }
import ./viewer { commuter, look_of, placement }

fn drawn(name: Str, standing: Standing) -> Text {
  Html.join(figure(wardrobe.dress(name, glass.ruby), standing, 0)).into_text()
}

test "only those who are drying have no face" (name: Text, standing: Standing) {
  expect drawn(name, standing).contains("class='face'") == (standing is not :drying(_))
}

test "drying goes from the chin to below the feet" {
  expect -240 < waterline(1) < -220
  for dryness in 1..100 { expect waterline(dryness) < waterline(dryness + 1) }
  expect waterline(100) > 10
}

test "a name keeps its clothes in any case" {
  expect drawn("Noi", :drenched) == drawn("NOI", :drenched)
}

test "each name is one commuter" {
  text = draw(crowd_of(neighbors()), places.arrange(4, 1)).into_text()
  expect text.count("class='commuter'") == 4
  expect text.count("class='face'") == 3
}

test "a figure tells its count, its habit and when it was last seen" {
  people = crowd_of(neighbors()).people
  expect summary(people[2])
    == "Chai: 5 events, usually back within 7 days, last seen 29 Jan 1970, 00:00 UTC"
  expect summary(people[3]) == "Dao: 1 event, one visit, last seen 4 Jan 1970, 00:00 UTC"
  expect name_plate(people[2], 100).text().contains(">Chai</text>")
}

// Nine names take every jewel color, and each family draws other clothes.
test "the drenched are in jewel colors, a passerby is pale and the dry are clear" {
  (days, look) = each(
    ([98, 99, 100], "drenched"),
    ([99], "drenched"),
    ([0], "pale"),
    ([96, 97], "drying"),
    ([0, 1], "clear to the feet"),
  )
  family = each("a", "b", "c")
  names = List.filled_by(9, at => "{family}{at}")
  svg = layer_of(names.flat_map(name => on_days(name, days[..])) + on_days("Zed", [0, 100]), draw)
  for name in names { expect look_of(svg, name) == look }
}

test "the longer someone stays away, the further down they've dried" {
  // Each has a habit of two days.
  days_away = [4, 5, 7, 9, 11, 12]
  log = days_away.flat_map(away => on_days("n{away}", [18 - away, 20 - away]))
  svg = layer_of(log + on_days("Zed", [20]), draw)
  levels = days_away.map(away => viewer.waterline(svg, "n{away}"))
  expect -240 < levels[0] < -180 and levels[5] > 5
  for at in 1..levels.size { expect levels[at - 1] + 20 < levels[at] }
}

test "people stand apart in order of name, each on a plate with their name and count" {
  svg = layer_of(on_days("chai", [1, 2, 3]) + on_days("Dao", [3]) + on_days("Ann", [1, 3]), draw)
  figures = ["Ann", "chai", "Dao"].map(name => commuter(svg, name))
  for at in 1..3 {
    expect placement(figures[at - 1]).origin.x + 112 < placement(figures[at]).origin.x
  }

  expect figures[1].contains(">chai</text>") and figures[1].contains(">3 events</text>")
}
