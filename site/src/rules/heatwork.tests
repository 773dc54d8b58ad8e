// The temperature at which a steady climb has done this much work.
fn reached_at(heat: Heat, degrees_an_hour: Int) -> Int {
  var total = 0, minute = 0
  while total < heat {
    minute += 1
    total += minute_at(minute * degrees_an_hour / 60)
  }

  minute * degrees_an_hour / 60
}

test "cone 10 falls within 3 °C of the published chart, on a slow, a usual and a fast climb" {
  (degrees_an_hour, charted) = each((15, 1251), (60, 1285), (150, 1305))
  expect (reached_at(of_rating(1285), degrees_an_hour) - charted).abs() <= 3
}

test "time can stand in for temperature" {
  expect 60 * minute_at(1260) > 10 * minute_at(1300)
  expect 45 * minute_at(1260) < 10 * minute_at(1300)
}

test "a hotter minute never does less work" {
  for celsius in 0..1600 { expect minute_at(celsius + 1) >= minute_at(celsius) }
}

test "a rating undoes of_rating" {
  celsius = each(1000, 1162, 1285, 1400)
  expect rating(of_rating(celsius)).is_near(F64(celsius), 0.001)
}

expect rating(0) == 700.0
