// Brings the session back after a reload. Each tab keeps its own, so two can rehearse at once.
import json { Json }
import storage

import ./next_load
import ./rules/script { Script }
import ./rules/setup { Setup }
import ./session

type Screen = loading | firing | results

data Bookmark { script: Script = Script { setup: Setup {} }, screen: Screen = :loading }
Bookmark is Json

live saved = storage.slot("bookmark", Bookmark {}, area: :session)

live here = Bookmark {
  script: if session.stage is :loading {
    Script { setup: next_load.setup }
  } else {
    session.recording
  },
  screen: match session.stage {
    :loading => :loading
    :firing => :firing
    :unloaded(_) => :results
  },
}

fn reopen(bookmark: Bookmark) {
  session.open(bookmark.script)
  match bookmark.screen {
    :loading => session.start_over()
    :firing => {}
    :results => session.show_results()
  }
}

// Draw this once. It shows its children only when the session has been restored.
pub view Resumed(children: view()) {
  var is_restored = false

  task restore {
    reopen(@saved.value)
    @is_restored = true
  }

  task save {
    run while @is_restored
    restart on @here

    @saved.set(@here)
  }

  if @is_restored { children() }
}
