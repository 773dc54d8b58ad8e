// What the potter should see to on the way up.
import ./cracks
import ./notebook { Notebook }
import ./shelves { Spyhole }

pub type Reminder = too_fast | look(List<Spyhole>) | stalled

const stalled_degrees_an_hour = 30

// The warning of cracks can't wait, so it hides the others.
pub fn due(notebook: Notebook, should_climb: Bool) -> List<Reminder> {
  if cracks.are_threatened(notebook) { return [:too_fast] }
  var found = List<Reminder>()
  spyholes = Spyhole.all.filter(spyhole => notebook.is_look_due(spyhole))
  if not spyholes.is_empty() { found.push(:look(spyholes)) }
  if should_climb and has_stalled(notebook) { found.push(:stalled) }
  found
}

pub fn has_stalled(notebook: Notebook) -> Bool {
  has_settled = notebook.notes.size >= 20
  has_settled and notebook.climb(20) < stalled_degrees_an_hour
}
