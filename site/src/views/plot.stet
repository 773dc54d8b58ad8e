// A line chart against time. The lines are SVG that stretches to fit, and the labels are HTML so
// that they stay readable at any width.
import ./words

pub data Tick { value: F64, label: Text }

// What a plot covers: these minutes across, and from `low` to `high` upward.
pub data Frame { first: Int, last: Int, low: F64, high: F64 }

// Positions are percentages, from the top left corner.
pub fn Frame.x(self, minute: Int) -> F64 {
  (100.0 * F64(minute - @first) / F64(max(@last - @first, 1))).round_to(2)
}

pub fn Frame.y(self, value: F64) -> F64 { (100.0 * (@high - value) / (@high - @low)).round_to(2) }

// `values` has one for each minute since lighting.
pub fn Frame.points(self, values: [F64]) -> Text {
  var points = List<Text>()
  for minute in @first..min(@last + 1, values.size) {
    points.push("{@x(minute)},{@y(values[minute])}")
  }

  points.join(" ")
}

fn Frame.hours(self) -> List<Int> {
  step = if @last - @first > 6 * 60 { 120 } else { 60 }
  var minutes = List<Int>()
  for count in @first.ceil_div(step)..=@last / step { minutes.push(count * step) }
  minutes
}

pub view Plot(label: Str, frame: Frame, ticks: [Tick], shut_off_at: Int?, children: view()) {
  <div class="plot">
    <svg viewBox="0 0 100 100" preserveAspectRatio="none" role="img" aria-label={label}>
      for tick in ticks key tick.label { <path class="grid" d="M0 {frame.y(tick.value)}H100"/> }
      if shut_off_at is some(minute) { <path class="gas-off" d="M{frame.x(minute)} 0V100"/> }
      children()
    </svg>
    for tick in ticks key tick.label {
      <span class="level" style.top="{frame.y(tick.value)}%">{tick.label}</span>
    }
    for minute in frame.hours() {
      <span class="hour" style.left="{frame.x(minute)}%">{words.clock(minute)}</span>
    }
    if shut_off_at is some(minute) {
      <span class="gas-off-label" style.left="{frame.x(minute)}%">"gas off"</span>
    }
  </div>
}

test "a line has the values that fall within the frame" {
  frame = Frame { first: 1, last: 5, low: 100.0, high: 300.0 }
  expect frame.points([0.0, 100.0, 150.0, 300.0]) == "0,100 25,75 50,0"
  expect Frame { ..frame, last: 2 }.points([0.0, 100.0, 150.0, 300.0]) == "0,100 100,75"
}

expect Frame { first: 410, last: 600, low: 0.0, high: 1.0 }.hours() == [420, 480, 540, 600]
