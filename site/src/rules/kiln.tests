const true_kiln = Quirks { lean: 0.0, drift: 0.0 }
const balanced = Burners { gas: 60, air: 50, damper: 50 }

fn after(minutes: Int, burners: Burners, quirks: Quirks = true_kiln) -> Kiln {
  var kiln = Kiln(quirks)
  for _ in 0..minutes { kiln.pass_minute(burners) }
  kiln
}

// How much hotter the top is than the bottom.
fn gap(kiln: Kiln) -> Int { kiln.ware(:top).degrees() - kiln.ware(:bottom).degrees() }

test "a steady flame levels off where its heat matches the losses" {
  // That's 20 + 1900 × 0.6 / (0.6 + 0.277).
  expect after(2000, balanced).thermometer() == 1320
}

test "too much air or too little heats less than a balanced flame" {
  air = each(30, 80)
  expect after(400, Burners { ..balanced, air }).thermometer()
    < after(400, balanced).thermometer() - 100
}

test "opening the damper pulls heat down, and closing it holds heat at the top" {
  expect gap(after(400, balanced)) == 0
  expect gap(after(400, Burners { gas: 60, air: 40, damper: 70 })) < -20
  expect gap(after(400, Burners { gas: 60, air: 60, damper: 30 })) > 20
}

test "a flame that's short of air favors the top" {
  expect gap(after(400, Burners { ..balanced, air: 40 })) > 5
}

test "the damper can cancel a kiln's lean" {
  leaning = Quirks { lean: 0.04, drift: 0.0 }
  expect gap(after(400, balanced, leaning)) > 20
  expect gap(after(400, Burners { gas: 60, air: 40, damper: 70 }, leaning)) == 0
}

test "the thermometer starts true and drifts, which doesn't change the pots" {
  drifting = Quirks { lean: 0.0, drift: -5.0 }
  expect after(30, balanced, drifting).thermometer() == after(30, balanced).thermometer()
  expect after(500, balanced, drifting).thermometer() < after(500, balanced).thermometer() - 20
  expect after(500, balanced, drifting).wares == after(500, balanced).wares
}

test "the first half hour of cooling is worth about ten minutes at the peak" {
  var kiln = after(500, balanced)
  peak = kiln.ware(:top)
  for _ in 0..30 { kiln.pass_minute(burners.closed) }
  expect kiln.ware(:top).degrees() < peak.degrees() - 60
  expect (kiln.ware(:top).heat - peak.heat) / heatwork.minute_at(peak.degrees()) == 9
}

test "a hard start strains the pots, and a gentle one doesn't" {
  expect after(60, balanced).ware(:top).strained_minutes == 60
  expect after(300, burners.gentle).ware(:top).strained_minutes == 0
}

test "reduction counts only once the pots are hot" {
  hungry = Burners { ..balanced, air: 40 }
  expect after(120, hungry).ware(:top).reduced_minutes == 0
  expect after(400, hungry).ware(:top).reduced_minutes > 100
  expect after(400, balanced).ware(:top).reduced_minutes == 0
}

test "an open spyhole chills only its own shelf" {
  var kiln = after(400, balanced)
  _ = kiln.open(:bottom, cones.usual_pack)
  expect gap(kiln) == 3 and kiln.thermometer() == after(400, balanced).thermometer()
}

test "no settings take a shelf below the room or above the flame" (settings: List<Burners>) {
  var kiln = Kiln(Quirks { lean: 0.06, drift: 6.0 })
  for setting in settings {
    for _ in 0..60 { kiln.pass_minute(setting) }
    expect kiln.wares.all(ware => 20 <= ware.degrees() <= 1700)
  }
}
