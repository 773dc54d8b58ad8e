// Chooses when to shut off. Every time here is in minutes from now, and supposes that the kiln is
// held at its present temperature until then.
import ./cones { Bounds }
import ./glazes { Fate }
import ./heatwork { Heat }
import ./shelves { Shelf }

pub type Gain = Int where it >= 1

// A shelf ends with `heat` if the kiln is shut off now, and with `gain` more for each minute that
// it's held first.
pub data Outlook { heat: Heat, gain: Gain, wanted: Bounds }

pub spec fn heat_after(outlook: Outlook, wait: Int) -> Int { outlook.heat + wait * outlook.gain }

// What the claims mean by a shelf's fate. The code works with windows instead.
pub spec fn fate_after(outlook: Outlook, wait: Int) -> Fate {
  heat = heat_after(outlook, wait)
  if heat < outlook.wanted.least { return :underfired }
  if heat > outlook.wanted.most { :overfired } else { :mature }
}

pub spec fn spoiled_after(outlooks: [Outlook; 4], wait: Int) -> Int {
  outlooks.count(outlook => fate_after(outlook, wait) != :mature)
}

// The first and last shutoff times that suit. Either may be in the past.
pub data Window { opens: Int, closes: Int }

pub fn Window.fate(self, wait: Int) -> Fate {
  if wait < @opens { return :underfired }
  if wait > @closes { :overfired } else { :mature }
}

pub fn Outlook.window(self) -> Window {
  claim every wait: Int { result.fate(wait) == fate_after(self, wait) }

  Window {
    opens: (@wanted.least - @heat).ceil_div(@gain),
    closes: (@wanted.most - @heat).floor_div(@gain),
  }
}

// `windows` has each shelf's own, from the top down.
pub data Plan { wait: Int, windows: [Window; 4] }

pub fn Plan.fate(self, shelf: Shelf) -> Fate { @windows[Int(shelf)].fate(@wait) }

pub fn Plan.shelves(self, fate: Fate) -> List<Shelf> {
  claim every shelf: Shelf { result.has(shelf) == (@fate(shelf) == fate) }

  Shelf.all.filter(shelf => @fate(shelf) == fate)
}

// The first shelf can still be saved, but would be overfired before the second is ready.
pub fn Plan.outruns(self, ahead: Shelf, behind: Shelf) -> Bool {
  0 <= @windows[Int(ahead)].closes < @windows[Int(behind)].opens
}

pub fn Plan.suits_all(self) -> Bool {
  claim result == every shelf: Shelf { @fate(shelf) == :mature }

  spoiled(@windows, @wait) == 0
}

fn is_in_time(wait: Int, deadline: Size?) -> Bool { 0 <= wait <= (deadline else wait) }

pub fn needs_no_more(outlooks: [Outlook; 4]) -> Bool {
  claim result == every shelf: Shelf { fate_after(outlooks[Int(shelf)], 0) != :underfired }

  // Waiting can then save no shelf, and leaves none underfired.
  claim every wait: Int {
    if result and wait >= 0 {
      spoiled_after(outlooks, 0) <= spoiled_after(outlooks, wait)
        and every shelf: Shelf { fate_after(outlooks[Int(shelf)], wait) != :underfired }
    }
  }

  outlooks.all(outlook => outlook.heat >= outlook.wanted.least)
}

// If there's a deadline, the kiln can't be held beyond it.
pub fn plan(outlooks: [Outlook; 4], deadline: Size? = none) -> Plan {
  claim is_in_time(result.wait, deadline)

  // The shelves that it names are just those that would suffer, and in the way that it says.
  claim every shelf: Shelf {
    result.fate(shelf) == fate_after(outlooks[Int(shelf)], result.wait)
  }

  claim every shelf: Shelf {
    every wait: Int {
      result.windows[Int(shelf)].fate(wait) == fate_after(outlooks[Int(shelf)], wait)
    }
  }

  // No other time would spoil fewer shelves. So it gives none up if any time suits them all.
  claim every other: Int {
    if is_in_time(other, deadline) {
      spoiled_after(outlooks, result.wait) <= spoiled_after(outlooks, other)
    }
  }

  // It waits only for the sake of a shelf that will then be mature, or that runs out of time.
  claim result.wait == 0
    or spoiled_after(outlooks, result.wait) < 4
    or (result.wait == deadline and any shelf: Shelf { result.fate(shelf) == :underfired })

  windows = windows_of(outlooks)
  ideal = with_margin(windows, earliest_best(windows, none))
  if deadline is some(last) and ideal > last {
    return Plan { wait: cut_short(windows, last), windows }
  }

  Plan { wait: ideal, windows }
}

pub fn at_once(outlooks: [Outlook; 4]) -> Plan { Plan { wait: 0, windows: windows_of(outlooks) } }

fn windows_of(outlooks: [Outlook; 4]) -> [Window; 4] {
  claim every wait: Int { spoiled(result, wait) == spoiled_after(outlooks, wait) }

  [outlooks[0].window(), outlooks[1].window(), outlooks[2].window(), outlooks[3].window()]
}

// The ideal time is out of reach, so this uses every minute that's left, unless that would spoil
// more shelves. A hotter kiln may yet get there.
fn cut_short(windows: [Window; 4], last: Size) -> Int {
  best = earliest_best(windows, last)
  if spoiled(windows, last) == spoiled(windows, best) { return last }
  min(with_margin(windows, best), last)
}

fn spoiled(windows: [Window; 4], wait: Int) -> Int {
  windows.count(window => window.fate(wait) != :mature)
}

// Waiting can only help at a moment when some window opens. Of equally good times this takes the
// earliest, since an underfired pot can be fired again and an overfired one can't.
fn earliest_best(windows: [Window; 4], deadline: Size?) -> Int {
  claim is_in_time(result, deadline)
  claim every other: Int {
    if is_in_time(other, deadline) { spoiled(windows, result) <= spoiled(windows, other) }
  }

  claim every other in 0..result { spoiled(windows, result) < spoiled(windows, other) }

  var best = 0
  for window in windows {
    wait = max(window.opens, 0)
    if not is_in_time(wait, deadline) { continue }
    if (spoiled(windows, wait), wait) < (spoiled(windows, best), best) { best = wait }
  }

  best
}

// The estimates may be off either way, so this aims a third of the way through the times that suit
// the same shelves. In cones, that's close to their middle.
fn with_margin(windows: [Window; 4], wait: Int) -> Int {
  proved require wait >= 0
  claim result >= wait
  claim spoiled(windows, result) <= spoiled(windows, wait)

  shared = shared_window(windows, wait) else return wait
  max(wait, shared.opens + (shared.closes - shared.opens) / 3)
}

// The times that suit every shelf which `wait` suits, or none if it suits no shelf.
pub fn shared_window(windows: [Window; 4], wait: Int) -> Window? {
  var shared: Window? = none
  for window in windows {
    if window.fate(wait) != :mature { continue }
    so_far = shared else window
    shared = Window {
      opens: max(so_far.opens, window.opens),
      closes: min(so_far.closes, window.closes),
    }
  }

  shared
}
