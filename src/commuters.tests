import ./samples { crowd_of, neighbors }

fn drawn(name: Str, standing: Standing) -> Text {
  Html.join(figure(wardrobe.dress(name, glass.ruby), standing, 0)).into_text()
}

test "only those who are drying have no face" (name: Text, standing: Standing) {
  expect drawn(name, standing).contains("class='face'") == (standing is not :drying(_))
}

test "drying goes from the chin to below the feet" {
  expect -240 < waterline(1) < -220
  for dryness in 1..100 { expect waterline(dryness) < waterline(dryness + 1) }
  expect waterline(100) > 10
}

test "a name keeps its clothes in any case" {
  expect drawn("Noi", :drenched) == drawn("NOI", :drenched)
}

test "each name is one commuter" {
  text = draw(crowd_of(neighbors()), places.arrange(4, 1)).into_text()
  expect text.count("class='commuter'") == 4
  expect text.count("class='face'") == 3
}

test "a figure tells its count, its habit and when it was last seen" {
  people = crowd_of(neighbors()).people
  expect summary(people[2])
    == "Chai: 5 events, usually back within 7 days, last seen 29 Jan 1970, 00:00 UTC"
  expect summary(people[3]) == "Dao: 1 event, one visit, last seen 4 Jan 1970, 00:00 UTC"
  expect name_plate(people[2], 100).text().contains(">Chai</text>")
}
