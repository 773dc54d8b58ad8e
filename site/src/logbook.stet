// Past firings, kept in the browser.
import json { Json }
import storage

import ./rules/script { Script }
import ./rules/shelves { Shelf }
import ./rules/unloading { Finish, Verdict }
import ./session

pub const most_entries = 30

// `finishes` and `shut_off_at` follow from the script. They're kept so that listing the book
// doesn't mean replaying every firing in it.
pub data Entry { key number: Int, script: Script, shut_off_at: Int, finishes: List<Finish> }

pub fn Entry.verdicts(self) -> List<Verdict> {
  List.filled_by(@finishes.size, i => Verdict {
    shelf: Shelf.all[i],
    glaze: @script.setup.load[i],
    finish: @finishes[i],
  })
}

// The newest entry comes first.
data Book { entries: List<Entry> = [] }
Book is Json

live book = storage.slot("logbook", Book {})

pub live entries = @book.value.entries

fn Book.add(edit self, entry: Entry) {
  @entries.insert(0, Entry { ..entry, number: (@entries.first()?.number else 0) + 1 })
  @entries.truncate(most_entries)
}

// Unloads the kiln, and writes down what came out.
pub fn unload() {
  session.show_results()
  :unloaded(found) = session.stage else return
  entry = Entry {
    number: 0,
    script: session.recording,
    shut_off_at: found.shut_off_at,
    finishes: found.finishes(),
  }

  @book.change(it => it.add(entry))
}

pub fn reopen(entry: Entry) {
  claim before session.open(opened) { opened == entry.script }

  session.open(entry.script)
  session.show_results()
}
