// The potter's own glazes, which the browser keeps for every tab.
import storage

import ./rules/recipes { Draft, Recipes }

live saved_glazes = storage.slot("glazes", Recipes())

pub live glazes = @saved_glazes.value

// The draft is judged against what's saved by now, which another tab may have changed.
pub fn save_glaze(draft: Draft) { @saved_glazes.change(it => it.save(draft)) }

pub fn delete_glaze(id: Str) { @saved_glazes.change(it => it.delete(id)) }
