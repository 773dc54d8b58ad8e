// Every shelf is thought to be at this rating, with the thermometer reading the same.
fn even_at(rating: Int) -> Estimate {
  Estimate { reading: rating, beliefs: [Belief { heat: heatwork.of_rating(rating) }; 4] }
}

fn look(spyhole: Spyhole, rating: Int) -> Note {
  :look(spyhole, cones.usual_glimpse(heatwork.of_rating(rating)))
}

fn ratings(estimate: Estimate) -> List<Text> {
  Shelf.all.map(shelf => heatwork.rating(estimate.heat(shelf)).to_fixed(0))
}

test "with no cones seen, every shelf follows the thermometer" {
  var estimate = Estimate {}
  for celsius in 21..=1285 { estimate = estimate.after(:reading(celsius)) }
  expect estimate.heat(:top) == estimate.heat(:bottom)
  expect heatwork.rating(estimate.heat(:top)).is_near(1285.0, 0.6)
}

test "a look at the top corrects it, and the middle shelves by less" {
  estimate = even_at(1231).after(look(:top, 1249))
  expect ratings(estimate) == ["1249", "1244", "1236", "1231"]
  expect Shelf.all.map(shelf => estimate.degrees(shelf)) == [1249, 1244, 1236, 1231]
}

test "a look at the bottom can lower its estimate" {
  // These cones are the same from 1229 until 1233.
  estimate = even_at(1251).after(look(:bottom, 1230))
  expect ratings(estimate) == ["1251", "1246", "1238", "1233"]
}

test "cones that agree with the estimate change nothing" {
  expect even_at(1180).after(look(:top, 1190)) == even_at(1180)
  expect even_at(900).after(look(:bottom, 1000)) == even_at(900)
}

test "a shelf that's been seen to run hot goes on gaining faster" {
  seen = even_at(1231).after(look(:top, 1249))
  later = seen.after(:reading(1231))
  expect later.heat(:top) - seen.heat(:top) == heatwork.minute_at(1249)
  expect later.heat(:bottom) - seen.heat(:bottom) == heatwork.minute_at(1231)
}
