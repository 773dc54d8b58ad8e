// The potter's own glazes and kiln, which the browser keeps for every tab.
import storage

import ./rules/recipes { Draft, Recipes }
import ./rules/setup { Figures }

live saved_glazes = storage.slot("glazes", Recipes())
live saved_kiln = storage.slot("kiln", Figures {})

pub live glazes = @saved_glazes.value
pub live kiln = @saved_kiln.value

// The draft is judged against what's saved by now, which another tab may have changed.
pub fn save_glaze(draft: Draft) { @saved_glazes.change(it => it.save(draft)) }

pub fn delete_glaze(id: Str) { @saved_glazes.change(it => it.delete(id)) }

pub fn set_kiln(figures: Figures) { @saved_kiln.set(figures) }
