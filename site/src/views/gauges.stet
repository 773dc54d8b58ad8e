// Each shelf's progress, on a scale of cones.
import ../rules/advice
import ../rules/cones { Cone }
import ../rules/glazes { Glaze }
import ../rules/heatwork { Heat }
import ../rules/shelves { Shelf }
import ../rules/shutoff { Window }
import ../session
import ./words

// The long haul up to cone 6 gets the first third of the scale, and the cones that matter get the
// rest. The result is a percentage.
fn position(heat: Heat) -> F64 {
  (start, knee, end) = (F64(heatwork.threshold), F64(Cone.six.celsius), 1322.0)
  rating = min(heatwork.rating(heat), end)
  if rating < knee {
    return (30.0 * (rating - start) / (knee - start)).round_to(1)
  }

  (30.0 + 70.0 * (rating - knee) / (end - knee)).round_to(1)
}

const marked_cones: [Cone] = [:six, :eight, :nine, :ten, :eleven, :twelve]

pub view Scale() {
  <div class="scale" aria-hidden="true">
    <span class="unit">"cone"</span>
    for cone in marked_cones {
      <span class="mark" style.left="{position(cone.heat())}%">{cone.number}</span>
    }
  </div>
}

// The bar is solid as far as `heat`, and striped from there to `cooled`. The frame is the glaze's
// range.
pub view Gauge(glaze: Glaze, heat: Heat, cooled: Heat) {
  live from = position(glaze.from().heat())

  <div class="gauge" aria-hidden="true">
    <div class="cooling" style.width="{position(cooled)}%"></div>
    <div class="done" style.width="{position(heat)}%"></div>
    <div
      class="wanted"
      style.left="{@from}%"
      style.width="{(position(glaze.to().heat()) - @from).round_to(1)}%"
    ></div>
  </div>
}

pub view Estimates() {
  <section class="estimates panel" aria-label="Shelves">
    <header>
      <h2 class="eyebrow">"Estimated heatwork"</h2>
      <span class="legend">
        "Frame: the glaze’s range. Stripes: gain from cooling. Times: at this temperature."
      </span>
    </header>
    <ul>
      for shelf in Shelf.all { <Row shelf={shelf}/> }
    </ul>
    <Scale/>
  </section>
}

view Row(shelf: Shelf) {
  live glaze = session.current.setup.load[Int(shelf)]
  live estimate = session.current.notebook.estimate
  live heat = @estimate.heat(shelf)

  <li class="shelf {shelf.name}">
    <span class="name"><strong>{shelf.label}</strong>" {@glaze.label()}"</span>
    <span class="progress">"{@estimate.degrees(shelf)} °C · {words.cone(@heat)}"</span>
    if session.advice is some(given) {
      window = given.plan.windows[Int(shelf)]
      <span class="timing {window.fate(0).name}">{timing(window)}</span>
    } else {
      <span class="timing {@glaze.fate(@heat).name}">{@glaze.fate(@heat).name}</span>
    }
    <Gauge glaze={@glaze} heat={@heat} cooled={advice.outlook(@estimate, shelf, @glaze).heat}/>
  </li>
}

fn timing(window: Window) -> Text {
  if window.closes < 0 { return "too late" }
  if window.opens > 120 { return "needs more heat" }
  if window.opens > 0 { return "ready in {window.opens} min" }
  if window.closes > 120 { "ready" } else { "ready, {window.closes} min left" }
}

expect position(0) == 0.0 and position(Cone.ten.heat()) == 74.1
expect position(Int.max_value()) == 100.0
expect timing(Window { opens: -9, closes: -1 }) == "too late"
expect timing(Window { opens: 0, closes: 0 }) == "ready, 0 min left"
expect timing(Window { opens: 1, closes: 500 }) == "ready in 1 min"
