// Firing the Gas Kiln: a console on which a potter can rehearse a firing.
import icons { Icon }
import widgets/dialog

import ./keys
import ./resume { Resumed }
import ./session
import ./views/controls
import ./views/firing_screen { FiringScreen }
import ./views/help { HelpButton }
import ./views/loading { LoadingScreen }
import ./views/pots
import ./views/results { ResultsScreen }

view Page() {
  // Each screen opens at its top, though the button that led to it may have been far down.
  task scroll_to_top {
    restart on session.stage

    await next_draw()
    Window.scroll_into_view("masthead")
  }

  <div class="page dark" on.keydown={keys.press(event)}>
    <header id="masthead" class="masthead">
      <h1><Icon name={icons.flame}/>"Firing the Gas Kiln"</h1>
      if session.stage is :firing { <controls.Timekeeper/> }
      <HelpButton/>
    </header>
    <Resumed>
      match session.stage {
        :loading => <LoadingScreen/>
        :firing => <FiringScreen/>
        :unloaded(found) => <ResultsScreen found={found}/>
      }
    </Resumed>
    <dialog.ConfirmDialog/>
    <pots.Definitions/>
  </div>
}
