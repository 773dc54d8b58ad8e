// Firing the Gas Kiln: a console on which a potter can rehearse a firing.
import icons { Icon }
import widgets/dialog

import ./keys
import ./resume { Resumed }
import ./rules/cones
import ./rules/firing { Firing }
import ./rules/notebook { Notebook }
import ./rules/script
import ./session
import ./views/controls
import ./views/firing_screen { FiringScreen }
import ./views/help { HelpButton }
import ./views/loading { LoadingScreen }
import ./views/pots
import ./views/results { ResultsScreen }

// Whatever handler it starts from, only a minute or a look writes in the notebook, and only a look
// opens a spyhole.
claim never uses Notebook.record except [Firing.pass_minute, Firing.look]
claim never uses cones.glimpse except [Firing.look]

// The cones are looked at only for a step that says so, which goes in the recording.
claim never uses Firing.look except [script.perform]

view Page() {
  // Each screen opens at its top, though the button that led to it may have been far down.
  task scroll_to_top {
    restart on session.stage

    await next_draw()
    Window.scroll_into_view("masthead")
  }

  <div class="page dark" on.keydown={keys.press(event)}>
    <header id="masthead" class="masthead">
      <h1><Icon name={icons.flame}/>"Firing the Gas Kiln"</h1>
      if session.stage is :firing { <controls.Timekeeper/> }
      <HelpButton/>
    </header>
    <Resumed>
      match session.stage {
        :loading => <LoadingScreen/>
        :firing => <FiringScreen/>
        :unloaded(found) => <ResultsScreen found={found}/>
      }
    </Resumed>
    <dialog.ConfirmDialog/>
    <pots.Definitions/>
  </div>
}
