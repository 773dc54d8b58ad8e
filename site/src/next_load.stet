// The kiln and glazes that are chosen for the next firing.
import ./rules/setup { Model, Setup }
import ./rules/shelves { Shelf }
import ./studio

var chosen = Setup {}

// The next firing has the potter's glazes and kiln as they're saved now, and not as they were when
// chosen.
pub live setup = Setup {
  ..@chosen,
  load: studio.glazes.refresh(@chosen.load),
  my_kiln: studio.kiln,
}

pub fn choose_kiln(model: Model) { @chosen.model = model }

pub fn choose_glaze(shelf: Shelf, id: Str) {
  @chosen.load[Int(shelf)] =
    studio.glazes.choices().first_where(glaze => glaze.id() == id) else return
}

// The choice starts as that of the last firing to be on the screen.
pub fn start_from(last: Setup) { @chosen = last }
