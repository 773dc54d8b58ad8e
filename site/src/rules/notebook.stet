// All that the console knows: its notes, and what it has worked out from them.
import ./cones { Cone, Glimpse }
import ./estimate { Estimate, Note }
import ./heatwork { Heat }
import ./shelves { Spyhole }

// From this reading up, each spyhole should be looked through every hour.
pub const watched_celsius = 1000
const minutes_between_looks = 60

// One click serves both spyholes, if the other is within this many minutes of its hour.
const minutes_early = 5

pub type Notebook {
  pub readonly notes: List<Note>,
  pub readonly estimate: Estimate,
  pub readonly highest_reading: Int,
  // What each spyhole's shelf was thought to have had, just after its last look.
  heat_when_seen: [Heat; 2],
  // How long each spyhole has gone without a look, since the kiln first got hot.
  minutes_unseen: [Int; 2],
}
  // What's worked out comes from the notes, and from nothing else.
  claim @estimate == estimate_from(@notes)
  claim @highest_reading == highest_in(@notes)
  claim @heat_when_seen[0] == heat_at_last_look(@notes, :top)
  claim @heat_when_seen[1] == heat_at_last_look(@notes, :bottom)
  claim @minutes_unseen[0] == time_unseen(@notes, :top)
  claim @minutes_unseen[1] == time_unseen(@notes, :bottom)

pub spec fn estimate_from(notes: [Note]) -> Estimate {
  last = notes.last() else return Estimate {}
  estimate_from(notes[..notes.size - 1]).after(last)
}

pub spec fn heat_at_last_look(notes: [Note], spyhole: Spyhole) -> Int {
  last = notes.last() else return 0
  if last is :look(seen, _) and seen == spyhole { return estimate_from(notes).heat(spyhole.shelf) }
  heat_at_last_look(notes[..notes.size - 1], spyhole)
}

pub spec fn highest_in(notes: [Note]) -> Int {
  last = notes.last() else return Estimate {}.reading
  earlier = highest_in(notes[..notes.size - 1])
  if last is :reading(celsius) { max(earlier, celsius) } else { earlier }
}

spec fn minutes_in(notes: [Note]) -> Int { notes.count(note => note is :reading(_)) }

// The minute of the first reading of 1000 °C or more.
spec fn first_hot_minute(notes: [Note]) -> Int? {
  claim (result is none) == (highest_in(notes) < 1000)
  claim (result else 0) <= minutes_in(notes)

  last = try notes.last()
  if first_hot_minute(notes[..notes.size - 1]) is some(minute) { return minute }
  if last is :reading(celsius) and celsius >= 1000 { minutes_in(notes) } else { none }
}

spec fn minute_of_last_look(notes: [Note], spyhole: Spyhole) -> Int {
  claim result <= minutes_in(notes)

  last = notes.last() else return 0
  if last is :look(seen, _) and seen == spyhole { return minutes_in(notes) }
  minute_of_last_look(notes[..notes.size - 1], spyhole)
}

// It's counted from the last look or the first hot reading, whichever is later.
spec fn time_unseen(notes: [Note], spyhole: Spyhole) -> Int {
  hot = first_hot_minute(notes) else return 0
  minutes_in(notes) - max(hot, minute_of_last_look(notes, spyhole))
}

pub fn Notebook.new() -> Notebook {
  claim result.notes.is_empty()

  estimate = Estimate {}
  Notebook {
    notes: [],
    estimate,
    highest_reading: estimate.reading,
    heat_when_seen: [0, 0],
    minutes_unseen: [0, 0],
  }
}

pub fn Notebook.record(edit self, note: Note) {
  claim @notes == old @notes + [note]

  @estimate = @estimate.after(note)
  @notes.push(note)
  match note {
    :reading(celsius) => {
      if @highest_reading >= watched_celsius {
        for edit minutes in @minutes_unseen { minutes += 1 }
      }

      @highest_reading = max(@highest_reading, celsius)
    }
    :look(spyhole, _) => {
      @heat_when_seen[Int(spyhole)] = @estimate.heat(spyhole.shelf)
      @minutes_unseen[Int(spyhole)] = 0
    }
  }
}

// The time since lighting.
pub fn Notebook.minutes(self) -> Int { @notes.count(note => note is :reading(_)) }

// The thermometer at each minute, starting with the cold kiln.
pub fn Notebook.readings(self) -> List<Int> {
  var readings: List<Int> = [Estimate {}.reading]
  for note in @notes {
    if note is :reading(celsius) { readings.push(celsius) }
  }

  readings
}

pub data Look { minute: Int, spyhole: Spyhole, glimpse: Glimpse, reading: Int }

pub fn Notebook.looks(self) -> List<Look> {
  var looks = List<Look>(), minute = 0, reading = Estimate {}.reading
  for note in @notes {
    match note {
      :reading(celsius) => (minute, reading) = (minute + 1, celsius)
      :look(spyhole, glimpse) => looks.push(Look { minute, spyhole, glimpse, reading })
    }
  }

  looks
}

// The climb in °C an hour, over at most this many minutes.
pub fn Notebook.climb(self, minutes: Int = 10) -> Int {
  readings = @readings()
  span = min(minutes, readings.size - 1)
  if span <= 0 { return 0 }
  (readings[readings.size - 1] - readings[readings.size - 1 - span]) * 60 / span
}

pub fn Notebook.is_look_due(self, spyhole: Spyhole) -> Bool {
  // It goes by the notes alone.
  spec now = estimate_from(@notes).heat(spyhole.shelf)
  spec then = heat_at_last_look(@notes, spyhole)
  spec has_grown =
    now >= Cone.four.heat() and (now >= 4 * then or (now >= Cone.six.heat() and now >= 2 * then))
  spec is_hot = estimate_from(@notes).reading >= 1000
  spec unseen = time_unseen(@notes, spyhole)
  spec is_an_hour_up = any either: Spyhole { time_unseen(@notes, either) >= 60 }
  claim result == (has_grown or (is_hot and is_an_hour_up and unseen >= 55))

  // A hot kiln never goes an hour unseen without a look being due, however low its estimates are.
  claim if is_hot and unseen >= 60 { result }

  @has_grown_since_seen(spyhole) or @is_hourly_look_due(spyhole)
}

// A first look is due when cone 4 should be down, and another each time the shelf's heatwork has
// grown fourfold, which is every 33 °C of a steady climb. From cone 6 on, an error would be costly,
// so looks come twice as often.
fn Notebook.has_grown_since_seen(self, spyhole: Spyhole) -> Bool {
  heat = @estimate.heat(spyhole.shelf)
  growth = if heat >= Cone.six.heat() { 2 } else { 4 }
  heat >= Cone.four.heat() and heat / growth >= @heat_when_seen[Int(spyhole)]
}

// An estimate that's too low may never grow enough to call for the look that would correct it.
fn Notebook.is_hourly_look_due(self, spyhole: Spyhole) -> Bool {
  @estimate.reading >= watched_celsius
    and @minutes_unseen.any(minutes => minutes >= minutes_between_looks)
    and @minutes_unseen[Int(spyhole)] >= minutes_between_looks - minutes_early
}
