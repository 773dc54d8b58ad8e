fn bends_at(rating: Int) -> [Bend; 7] { glimpse(heatwork.of_rating(rating)).bends }

expect glimpse(0).bends == [0, 0, 0, 0, 0, 0, 0]
expect bends_at(1150) == [3, 0, 0, 0, 0, 0, 0]
expect bends_at(1249) == [6, 6, 6, 3, 0, 0, 0]
expect bends_at(1284) == [6, 6, 6, 6, 5, 3, 0]
expect bends_at(1400) == [6, 6, 6, 6, 6, 6, 6]

test "a cone is down at exactly its own heatwork" {
  cone = each(Cone.four, Cone.nine, Cone.eleven)
  expect bend(cone, cone.heat()) == down and bend(cone, cone.heat() - 1) == 5
}

test "a bending cone pins the heatwork to 4 °C, and a gap in the pack doesn't" {
  expect glimpse(heatwork.of_rating(1151)).bounds()
    == Bounds { least: heatwork.of_rating(1150), most: heatwork.of_rating(1154) - 1 }
  expect glimpse(heatwork.of_rating(1180)).bounds()
    == Bounds { least: heatwork.of_rating(1162), most: heatwork.of_rating(1202) - 1 }
}

expect number_for(heatwork.of_rating(1270))?.to_fixed(2) == "9.40"
expect number_for(heatwork.of_rating(1161)) is none
expect number_for(heatwork.of_rating(1331)) is none
