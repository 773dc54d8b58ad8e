// Firing the Gas Kiln: a console on which a potter can rehearse a firing.
import icons { Icon }
import widgets/dialog

import ./views/controls
import ./views/firing_screen { FiringScreen }
import ./views/pots

view Page() {
  <div class="page dark">
    <header class="masthead">
      <h1><Icon name={icons.flame}/>"Firing the Gas Kiln"</h1>
      <controls.Timekeeper/>
    </header>
    <FiringScreen/>
    <dialog.ConfirmDialog/>
    <pots.Definitions/>
  </div>
}
