import ./helpers { unloaded }
import ./script { Script }
import ./shelves { Shelf }

// The gap and the thermometer's error that the unloading reports, after a shutoff at 9:00.
fn reported(setup: Setup) -> (Int, Int) {
  found = unloaded(Script { setup, steps: script.to_red_heat + [:wait(240)] }.replay())
  wares = found.history[found.shut_off_at]
  (wares[Int(Shelf.top)].degrees() - wares[Int(Shelf.bottom)].degrees(), found.drift)
}

test "my kiln reports each gap, with the thermometer true or as far out as it can be" {
  (gap, error) = (each(-80..=80), each(-40, 0, 40))
  expect reported(Setup { model: :mine, my_kiln: Figures { gap, error } }) == (gap, error)
}

test "my kiln reports each error, with the kiln even or as uneven as it can be" {
  (gap, error) = (each(-80, 0, 80), each(-40..=40))
  expect reported(Setup { model: :mine, my_kiln: Figures { gap, error } }) == (gap, error)
}

test "the figures that are shown for the known kilns are true, whatever mine are" (
  my_kiln: Figures,
) {
  model = each(Model.faithful, Model.hothead)
  shown = figures_of(model, my_kiln) else panic("they're known")
  expect reported(Setup { model, my_kiln }) == (shown.gap, shown.error)
}
