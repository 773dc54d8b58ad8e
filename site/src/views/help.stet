// A short guide for someone who has never fired a kiln.
import icons { Icon }
import widgets/dialog
import widgets/shortcuts

import ../keys
import ../rules/burners
import ../rules/glazes
import ../rules/kiln
import ../rules/notebook
import ../rules/unloading
import ../session

pub view HelpButton() {
  var is_open = false

  <button
    class="ghost"
    on.click={
      session.pause()
      @is_open = true
    }
  >
    <Icon name={icons.book_open}/>
    "Guide"
  </button>
  if @is_open {
    <dialog.Sheet side={:right} aria-label="Guide" on.close={@is_open = false}>
      <header>
        <h2>"How to fire it"</h2>
        <button class="small" on.click={@is_open = false}>"Close"</button>
      </header>
      <Guide/>
      <h3>"Keys"</h3>
      <shortcuts.Sheet commands={keys.commands}/>
    </dialog.Sheet>
  }
}

view Guide() {
  <ol>
    <li>
      <strong>"Start gently. "</strong>
      "Raw clay cracks if it climbs over {kiln.safe_degrees_an_hour} °C an hour for long, "
      "until it’s past {kiln.fragile_below_celsius} °C."
    </li>
    <li>
      <strong>"Raise gas and air together. "</strong>
      "A neutral flame heats best. The damper draws in air too, so when you open it, turn the air down. "
      "There’s gas for {burners.longest_burn / 60} hours."
    </li>
    <li>
      <strong>"Reduce for color. "</strong>
      "{unloading.minutes_to_color} minutes of a reducing flame, above {kiln.coloring_celsius} °C, "
      "turns celadon green and copper red."
    </li>
    <li>
      <strong>"Trust the cones. "</strong>
      "They’re little clay spikes that slump with heatwork, which is time and temperature together. "
      "Their tips are read like a clock’s hand, and at 6 o’clock a cone is down. "
      "The console knows nothing but the thermometer and the cones that you’ve looked at, "
      "so a look can move its estimate either way. It asks for one as the heatwork grows, "
      "and every hour while the thermometer reads {notebook.watched_celsius} °C or more."
    </li>
    <li>
      <strong>"Even it out. "</strong>
      "Opening the damper pulls heat down, and closing it holds heat up. That takes about an hour, "
      "so act on the first cones, and look again."
    </li>
    <li>
      <strong>"Shut off a little short. "</strong>
      "The pots go on maturing as the kiln starts to cool. The advice allows for that. "
      "If you’ve let a finished load cool, it says to shut off rather than reheat it."
    </li>
    <li>
      <strong>"Mind the close calls. "</strong>
      "A time can suit every shelf and still be a gamble. The console names any shelf that would end "
      "less than {glazes.close_call_degrees} °C inside its glaze’s range, "
      "since its estimate could be out by that much."
    </li>
  </ol>
  <p class="muted">
    "This is a simplified kiln for practicing judgment, and no guide to running a real one safely."
  </p>
}
