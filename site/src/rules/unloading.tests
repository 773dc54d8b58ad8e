import ./cones { Cone }
import ./glazes { Flame, own }

test "a mature shelf is off color just when it has had the wrong flame" {
  (flame, reduced_minutes, is_right) = each(
    (Flame.reduction, 44, false),
    (Flame.reduction, 45, true),
    (Flame.oxidation, 44, true),
    (Flame.oxidation, 45, false),
    (Flame.either, 44, true),
    (Flame.either, 45, true),
  )
  glaze = own(:five, :seven, flame)
  found = finish(glaze, Ware { heat: Cone.six.heat(), reduced_minutes })
  expect found.is_saleable(glaze) == is_right and found.shows_off_color(glaze) == not is_right
}
