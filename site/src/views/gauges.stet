// Each shelf's progress, on a scale of cones.
import ../rules/cones { Cone }
import ../rules/forecast
import ../rules/glazes { Load }
import ../rules/heatwork { Heat }
import ../rules/shelves { Shelf }
import ../rules/shutoff { Window }
import ../session
import ./words

// The long haul up to cone 6 gets the first third of the scale, and the cones that matter get the
// rest. Room is made at the ends for cones 5 and 13, if the load has them. Each point is a rating
// and a percentage.
fn scale_for(load: Load) -> List<(Int, F64)> {
  pack = glazes.pack_for(load)
  var points: List<(Int, F64)> = [(heatwork.threshold, 0.0)]
  if pack.has(:five) { points.push((Cone.five.celsius, 18.0)) }
  points.push((Cone.six.celsius, 30.0))
  if pack.has(:thirteen) {
    points.extend([(Cone.twelve.celsius, 88.8), (Cone.thirteen.celsius, 97.0), (1345, 100.0)])
  } else {
    points.push((1322, 100.0))
  }

  points
}

// The result is a percentage.
fn position(heat: Heat, load: Load) -> F64 {
  (points, rating) = (scale_for(load), heatwork.rating(heat))
  next = points[1..].find_where(((celsius, _)) => rating < F64(celsius)) else return 100.0
  ((from, left), (to, right)) = (points[next], points[next + 1])
  (left + (right - left) * (rating - F64(from)) / F64(to - from)).round_to(1)
}

pub view Scale(load: Load) {
  <div class="scale" aria-hidden="true">
    <span class="unit">"cone"</span>
    for cone in glazes.pack_for(load).filter(cone => cones.for_ranges.has(cone)) {
      <span class="mark" style.left="{position(cone.heat(), load)}%">{cone.number}</span>
    }
  </div>
}

// The bar is solid as far as `heat`, and striped from there to `cooled`. The frame is the glaze's
// range.
pub view Gauge(load: Load, shelf: Shelf, heat: Heat, cooled: Heat) {
  live glaze = load[Int(shelf)]
  live from = position(@glaze.from().heat(), load)

  <div class="gauge" aria-hidden="true">
    <div class="cooling" style.width="{position(cooled, load)}%"></div>
    <div class="done" style.width="{position(heat, load)}%"></div>
    <div
      class="wanted"
      style.left="{@from}%"
      style.width="{(position(@glaze.to().heat(), load) - @from).round_to(1)}%"
    ></div>
  </div>
}

pub view Estimates() {
  <section class="estimates panel" aria-label="Shelves">
    <header>
      <h2 class="eyebrow">"Estimated heatwork"</h2>
      <span class="legend">
        "Frame: the glaze’s range. Stripes: gain from cooling. Times: at this temperature."
      </span>
    </header>
    <ul>
      for shelf in Shelf.all { <Row shelf={shelf}/> }
    </ul>
    <Scale load={session.current.setup.load}/>
  </section>
}

view Row(shelf: Shelf) {
  live glaze = session.current.setup.load[Int(shelf)]
  live estimate = session.current.notebook.estimate
  live heat = @estimate.heat(shelf)

  <li class="shelf {shelf.name}">
    <span class="name"><strong>{shelf.label}</strong>" {@glaze.label()}"</span>
    <span class="progress">"{@estimate.degrees(shelf)} °C · {words.cone(@heat)}"</span>
    if session.advice is some(given) {
      window = given.plan.windows[Int(shelf)]
      <span class="timing {window.fate(0).name}">{timing(window)}</span>
    } else {
      <span class="timing {@glaze.fate(@heat).name}">{@glaze.fate(@heat).name}</span>
    }
    <Gauge
      load={session.current.setup.load}
      shelf={shelf}
      heat={@heat}
      cooled={forecast.outlook(@estimate, shelf, @glaze).heat}
    />
  </li>
}

fn timing(window: Window) -> Text {
  if window.closes < 0 { return "too late" }
  if window.opens > 120 { return "needs more heat" }
  if window.opens > 0 { return "ready in {window.opens} min" }
  if window.closes > 120 { "ready" } else { "ready, {window.closes} min left" }
}

expect position(0, [:shino; 4]) == 0.0 and position(Cone.ten.heat(), [:shino; 4]) == 74.1
expect position(Int.max_value(), [:shino; 4]) == 100.0
expect timing(Window { opens: -9, closes: -1 }) == "too late"
expect timing(Window { opens: 0, closes: 0 }) == "ready, 0 min left"
expect timing(Window { opens: 1, closes: 500 }) == "ready in 1 min"
