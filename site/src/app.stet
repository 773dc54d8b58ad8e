// Firing the Gas Kiln: a console on which a potter can rehearse a firing.
import icons { Icon }
import widgets/dialog

import ./keys
import ./logbook
import ./on_screen
import ./resume { Resumed }
import ./rules/cones
import ./rules/firing { Firing }
import ./rules/notebook { Notebook }
import ./rules/rehearsal { Rehearsal }
import ./rules/script
import ./session
import ./studio
import ./views/advice_card
import ./views/controls
import ./views/firing_screen { FiringScreen }
import ./views/help { HelpButton }
import ./views/loading { LoadingScreen }
import ./views/my_glazes
import ./views/my_kiln
import ./views/past_firings
import ./views/pots
import ./views/results { ResultsScreen }
import ./views/shutting_off
import ./views/spyholes

// Whatever handler it starts from, only a minute or a look writes in the notebook, and only a look
// opens a spyhole.
claim never uses Notebook.record except [Firing.pass_minute, Firing.look]
claim never uses cones.glimpse except [Firing.look]

// The cones are looked at only for a step that says so, which goes in the recording.
claim never uses Firing.look except [script.perform]

// No firing is run but the one on the screen, so nothing can peek at a copy's cones or its future.
// package.stet lets only on_screen make a Rehearsal.
claim never uses Firing.pass_minute except [Rehearsal.new, on_screen.perform, on_screen.cool]

// The heatwork on the screen can fall only by replacing the firing. That's done only to light
// another, to go back, or to open one from the logbook or after a reload.
claim never uses on_screen.replace except [
  session.light,
  session.go_back_to,
  logbook.reopen,
  resume.reopen,
]

// Each of those is asked for in one place, so nothing on the console, and no key or timer, can do
// it.
claim never uses session.light except [LoadingScreen]
claim never uses session.go_back_to except [results.TryAgain]
claim never uses logbook.reopen except [past_firings.PastFirings]
claim never uses resume.reopen except [Resumed]

// Every step goes by way of the function that has the alarm listen, so no advice goes unheard.
claim never uses on_screen.perform except [session.perform]

// Only these four may call that, and each claims which steps it takes. So there's no look unless
// the potter asked for one, by either kind of button or by a key.
claim never uses session.perform except [
  session.adjust,
  session.look,
  session.pass,
  session.shut_off,
]

claim never uses session.look except [spyholes.Peephole, advice_card.Remind, keys.press]

// Neither shutting off nor leaving a firing can be undone from the console, so each has one button.
claim never uses session.shut_off except [shutting_off.ShutOffButton]
claim never uses session.start_over except [results.TryAgain, resume.reopen]

// The truth is let out only for the results.
claim never uses Firing.unload except [session.show_results]

// The potter's glazes and kiln are changed only from their own forms and buttons, so opening a past
// firing can't alter them. No glaze is deleted unless she has said yes.
claim never uses studio.save_glaze except [my_glazes.GlazeForm]
claim never uses studio.delete_glaze except [my_glazes.Listing]
claim never uses studio.set_kiln except [my_kiln.KilnForm]
claim before studio.delete_glaze(_) { dialog.confirm returned true }

view Page() {
  // Each screen opens at its top, though the button that led to it may have been far down.
  task scroll_to_top {
    restart on session.stage

    await next_draw()
    Window.scroll_into_view("masthead")
  }

  <div class="page dark" on.keydown={keys.press(event)}>
    <header id="masthead" class="masthead">
      <h1><Icon name={icons.flame}/>"Firing the Gas Kiln"</h1>
      if session.stage is :firing { <controls.Timekeeper/> }
      <HelpButton/>
    </header>
    <Resumed>
      match session.stage {
        :loading => <LoadingScreen/>
        :firing => <FiringScreen/>
        :unloaded(found) => <ResultsScreen found={found}/>
      }
    </Resumed>
    <dialog.ConfirmDialog/>
    <pots.Definitions/>
  </div>
}
