import json

fn shut_off_at_red_heat() -> Rehearsal {
  Rehearsal(Script { setup: Setup {}, steps: script.to_red_heat + [:shut_off] })
}

test "the cooling is recorded, so a saved script brings back the cold kiln" {
  var rehearsal = shut_off_at_red_heat()
  rehearsal.cool()
  reopened = Rehearsal(json.decode<Script>(json.encode(rehearsal.recording)))
  expect reopened.firing.is_cold() and reopened.firing == rehearsal.firing
}

test "cooling a kiln that's already cold records nothing" {
  var rehearsal = shut_off_at_red_heat()
  rehearsal.cool()
  rehearsal.perform(:look(:top))
  before = rehearsal.recording
  rehearsal.cool()
  expect rehearsal.recording == before
}

test "going back from a cold kiln leaves the cooling out" {
  var rehearsal = shut_off_at_red_heat()
  rehearsal.cool()
  expect rehearsal.recording.until(300).steps == script.to_red_heat
}
