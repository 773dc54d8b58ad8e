// A glimpse of the usual pack, for other tests to use too.
pub fn usual_glimpse(heat: Heat) -> Glimpse { glimpse(heat, usual_pack) }

fn bends_at(rating: Int) -> List<Bend> {
  usual_glimpse(heatwork.of_rating(rating)).sightings.map(seen => seen.bend)
}

expect usual_glimpse(0).sightings.map(seen => seen.bend) == [0, 0, 0, 0, 0, 0, 0]
expect bends_at(1150) == [3, 0, 0, 0, 0, 0, 0]
expect bends_at(1249) == [6, 6, 6, 3, 0, 0, 0]
expect bends_at(1284) == [6, 6, 6, 6, 5, 3, 0]
expect bends_at(1400) == [6, 6, 6, 6, 6, 6, 6]

test "a cone is down at exactly its own heatwork" {
  cone = each(Cone.four, Cone.nine, Cone.eleven)
  expect bend(cone, cone.heat()) == down and bend(cone, cone.heat() - 1) == 5
}

test "a bending cone pins the heatwork to 4 °C, and a gap in the pack doesn't" {
  expect usual_glimpse(heatwork.of_rating(1151)).bounds()
    == Bounds { least: heatwork.of_rating(1150), most: heatwork.of_rating(1154) - 1 }
  expect usual_glimpse(heatwork.of_rating(1180)).bounds()
    == Bounds { least: heatwork.of_rating(1162), most: heatwork.of_rating(1202) - 1 }
}

test "cone 5 narrows that gap, and cone 13 sees past the end of the usual pack" {
  expect glimpse(heatwork.of_rating(1180), Cone.all).bounds()
    == Bounds { least: heatwork.of_rating(1178), most: heatwork.of_rating(1182) - 1 }
  expect glimpse(heatwork.of_rating(1328), Cone.all).bounds()
    == Bounds { least: heatwork.of_rating(1327), most: heatwork.of_rating(1331) - 1 }
}

expect number_for(heatwork.of_rating(1270))?.to_fixed(2) == "9.40"
expect number_for(heatwork.of_rating(1161)) is none
expect number_for(heatwork.of_rating(1331)) is none

expect for_ranges.map(cone => cone.number) == [5, 6, 7, 8, 9, 10, 11, 12, 13]
