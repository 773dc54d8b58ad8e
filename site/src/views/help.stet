// A short guide for someone who has never fired a kiln.
import icons { Icon }
import widgets/dialog
import widgets/shortcuts

import ../keys
import ../rules/burners
import ../rules/glazes
import ../rules/kiln
import ../rules/notebook
import ../rules/recipes
import ../rules/unloading
import ../session

pub view HelpButton() {
  var is_open = false

  <button
    class="ghost"
    on.click={
      session.pause()
      @is_open = true
    }
  >
    <Icon name={icons.book_open}/>
    "Guide"
  </button>
  if @is_open {
    <dialog.Sheet side={:right} aria-label="Guide" on.close={@is_open = false}>
      <header>
        <h2>"How to fire it"</h2>
        <button class="small" on.click={@is_open = false}>"Close"</button>
      </header>
      <Guide/>
      <h3>"Keys"</h3>
      <shortcuts.Sheet commands={keys.commands}/>
    </dialog.Sheet>
  }
}

view Guide() {
  <ol>
    <li>
      <strong>"Start gently. "</strong>
      "Raw clay cracks if it climbs over {kiln.safe_degrees_an_hour} °C an hour for long, "
      "until it’s past {kiln.fragile_below_celsius} °C. The console warns you to ease off. "
      "With “Pause for new advice” on, that stops the clock, "
      "and does so again whenever it returns after two minutes or more without it. "
      "After {unloading.minutes_to_crack} minutes of such a climb, the advice says that the pots have "
      "probably cracked, and goes on saying so until the shutoff. That goes by the thermometer, "
      "so it can miss cracks from a climb that’s just at the limit."
    </li>
    <li>
      <strong>"Raise gas and air together. "</strong>
      "A neutral flame heats best. The damper draws in air too, so when you open it, turn the air down. "
      "There’s gas for {burners.longest_burn / 60} hours. "
      "On a touch screen, tap a valve or drag it sideways. A swipe that scrolls leaves it alone."
    </li>
    <li>
      <strong>"Mind the color. "</strong>
      "{unloading.minutes_to_color} minutes of a reducing or smoky flame, at {kiln.coloring_celsius} °C or more, "
      "turn celadon green and copper red, and spoil a glaze that needs oxidation. "
      "A shelf that’s off color hasn’t come out well. The advice ignores color, so watch the tally "
      "by the valves. That goes by the thermometer, so any shelf may have had more or less."
    </li>
    <li>
      <strong>"Trust the cones. "</strong>
      "They’re little clay spikes that slump with heatwork, which is time and temperature together. "
      "Their tips are read like a clock’s hand, and at 6 o’clock a cone is down. "
      "The console knows nothing but the thermometer and the cones that you’ve looked at, "
      "so a look can move its estimate either way. It asks for one as the heatwork grows, "
      "and every hour while the thermometer reads {notebook.watched_celsius} °C or more."
    </li>
    <li>
      <strong>"Even it out. "</strong>
      "Opening the damper pulls heat down, and closing it holds heat up. That takes about an hour, "
      "so act on the first cones, and look again."
    </li>
    <li>
      <strong>"Shut off a little short. "</strong>
      "The pots go on maturing as the kiln starts to cool. The advice allows for that. "
      "If you’ve let a finished load cool, it says to shut off rather than reheat it."
    </li>
    <li>
      <strong>"Mind the close calls. "</strong>
      "A time can suit every shelf and still be a gamble. The console names any shelf that would end "
      "less than {glazes.close_call_degrees} °C inside its glaze’s range, "
      "since its estimate could be out by that much."
    </li>
    <li>
      <strong>"Know what you’ll get. "</strong>
      "The kiln can’t be relit, so “Shut off” stops the clock and asks first. It lists what to expect "
      "of each shelf once it has cooled, and how many should come out well. That goes by the "
      "thermometer, the tally and the cones that you’ve seen, so the unloading may differ. "
      "“Keep firing” or Escape changes nothing, and leaves the clock stopped. "
      "It doesn’t ask if the advice is to shut off and all four should come out well."
    </li>
  </ol>
  <h3>"Your own glazes and kiln"</h3>
  <p>
    "When loading, you can keep up to {recipes.most_recipes} glazes of your own. "
    "No two can share a name, whatever its capitals, extra spaces or invisible characters. "
    "The spyholes gain cone 5, 7 or 13 if a range in the load begins or ends there."
  </p>
  <p>
    "Choose My kiln to set how much hotter its top is than its bottom, and how high its thermometer "
    "reads. That’s what you’d find at 9:00, if you skipped to red heat and touched nothing. "
    "The console isn’t told, so it still needs the cones."
  </p>
  <p>"A firing keeps the glazes and kiln that it was lit with, whatever you change later."</p>
  <p class="muted">
    "This is a simplified kiln for practicing judgment, and no guide to running a real one safely."
  </p>
}
