// All that the console knows: its notes, and what it has worked out from them.
import ./cones { Cone, Glimpse }
import ./estimate { Estimate, Note }
import ./heatwork { Heat }
import ./shelves { Spyhole }

pub type Notebook {
  pub readonly notes: List<Note>,
  pub readonly estimate: Estimate,
  pub readonly highest_reading: Int,
  // What each spyhole's shelf was thought to have had, just after its last look.
  heat_when_seen: [Heat; 2],
}
  // What's worked out comes from the notes, and from nothing else.
  claim @estimate == estimate_from(@notes)
  claim @highest_reading == highest_in(@notes)
  claim @heat_when_seen[0] == heat_at_last_look(@notes, :top)
  claim @heat_when_seen[1] == heat_at_last_look(@notes, :bottom)

pub spec fn estimate_from(notes: [Note]) -> Estimate {
  last = notes.last() else return Estimate {}
  estimate_from(notes[..notes.size - 1]).after(last)
}

pub spec fn heat_at_last_look(notes: [Note], spyhole: Spyhole) -> Int {
  last = notes.last() else return 0
  if last is :look(seen, _) and seen == spyhole { return estimate_from(notes).heat(spyhole.shelf) }
  heat_at_last_look(notes[..notes.size - 1], spyhole)
}

pub spec fn highest_in(notes: [Note]) -> Int {
  last = notes.last() else return Estimate {}.reading
  earlier = highest_in(notes[..notes.size - 1])
  if last is :reading(celsius) { max(earlier, celsius) } else { earlier }
}

pub fn Notebook.new() -> Notebook {
  claim result.notes.is_empty()

  estimate = Estimate {}
  Notebook { notes: [], estimate, highest_reading: estimate.reading, heat_when_seen: [0, 0] }
}

pub fn Notebook.record(edit self, note: Note) {
  claim @notes == old @notes + [note]

  @estimate = @estimate.after(note)
  @notes.push(note)
  if note is :reading(celsius) { @highest_reading = max(@highest_reading, celsius) }
  if note is :look(spyhole, _) {
    @heat_when_seen[Int(spyhole)] = @estimate.heat(spyhole.shelf)
  }
}

// The time since lighting.
pub fn Notebook.minutes(self) -> Int { @notes.count(note => note is :reading(_)) }

// The thermometer at each minute, starting with the cold kiln.
pub fn Notebook.readings(self) -> List<Int> {
  var readings: List<Int> = [Estimate {}.reading]
  for note in @notes {
    if note is :reading(celsius) { readings.push(celsius) }
  }

  readings
}

pub data Look { minute: Int, spyhole: Spyhole, glimpse: Glimpse, reading: Int }

pub fn Notebook.looks(self) -> List<Look> {
  var looks = List<Look>(), minute = 0, reading = Estimate {}.reading
  for note in @notes {
    match note {
      :reading(celsius) => (minute, reading) = (minute + 1, celsius)
      :look(spyhole, glimpse) => looks.push(Look { minute, spyhole, glimpse, reading })
    }
  }

  looks
}

// The climb in °C an hour, over at most this many minutes.
pub fn Notebook.climb(self, minutes: Int = 10) -> Int {
  readings = @readings()
  span = min(minutes, readings.size - 1)
  if span <= 0 { return 0 }
  (readings[readings.size - 1] - readings[readings.size - 1 - span]) * 60 / span
}

// A first look is due when cone 4 should be down, and another each time the shelf's heatwork has
// grown fourfold, which is every 33 °C of a steady climb. From cone 6 on, an error would be costly,
// so looks come twice as often.
pub fn Notebook.is_look_due(self, spyhole: Spyhole) -> Bool {
  // It goes by the notes alone.
  spec now = estimate_from(@notes).heat(spyhole.shelf)
  spec then = heat_at_last_look(@notes, spyhole)
  claim result
    == (now >= Cone.four.heat()
      and (now >= 4 * then or (now >= Cone.six.heat() and now >= 2 * then)))

  heat = @estimate.heat(spyhole.shelf)
  growth = if heat >= Cone.six.heat() { 2 } else { 4 }
  heat >= Cone.four.heat() and heat / growth >= @heat_when_seen[Int(spyhole)]
}
