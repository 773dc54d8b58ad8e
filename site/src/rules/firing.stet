// One firing, from lighting to unloading. The kiln is private to this file, so the rest of the page
// learns what's inside only from the notebook, until the kiln is cold.
import ./advice { Advice }
import ./burners { Atmosphere, Burners }
import ./cones
import ./glazes
import ./heatwork { Heat }
import ./kiln { Kiln, Ware, coloring_celsius }
import ./notebook { Notebook }
import ./preview { Preview }
import ./setup { Setup }
import ./shelves { Shelf, Spyhole }
import ./unloading { Outcome, Unloading, Verdict }

const cool_enough_to_open = 150

// The kiln as it was when the gas went off.
type Shutoff { pub minute: Int, kiln: Kiln }

pub type Firing {
  pub readonly setup: Setup,
  pub readonly burners: Burners,
  pub readonly notebook: Notebook,
  pub readonly minute: Int,
  // There's one of these for each minute that has passed.
  pub readonly atmospheres: List<Atmosphere>,
  // The minutes that began with a reducing or smoky flame, and a reading of 900 °C or more.
  pub readonly tally: Int,
  kiln: Kiln,
  history: List<[Ware; 4]>,
  shutoff: Shutoff?,
}
  // The valves of a kiln that's shut off stay closed.
  claim @shutoff is none or @burners == burners.closed

  // The console can tell the time from its notes.
  claim @notebook.minutes() == @minute

  // The history, which is charted with the results, rises to the true heatwork and never falls.
  claim @minute >= 0 and @history.size == @minute + 1
  claim every at in 0..4 { @history[@minute][at].heat == @kiln.wares[at].heat }
  claim every minute in 0..@minute { never_falls(@history[minute], @history[minute + 1]) }

  // The pots stay as they were stacked, and shutting off is final.
  claim every method {
    @setup == old @setup and (old @is_lit() or identical(@shutoff, old @shutoff))
  }

  // Nothing takes heatwork away, or turns the clock back.
  claim every method {
    @minute >= old @minute and every shelf: Shelf { @true_heat(shelf) >= old @true_heat(shelf) }
  }

  // Without a look, the console learns one reading a minute, and nothing else.
  claim every method except [look] { @has_only_read_since(old self) }

  // Only a look can lower an estimate.
  claim every method except [look] {
    every shelf: Shelf { @estimated_heat(shelf) >= old @estimated_heat(shelf) }
  }

spec fn never_falls(earlier: [Ware; 4], later: [Ware; 4]) -> Bool {
  every at in 0..4 { later[at].heat >= earlier[at].heat }
}

pub fn Firing.new(setup: Setup) -> Firing {
  claim result.notebook.notes.is_empty()
  claim result.setup == setup and result.minute == 0 and result.is_lit() and result.tally == 0
  claim every shelf: Shelf {
    result.true_heat(shelf) == 0 and result.estimated_heat(shelf) == 0
  }

  kiln = Kiln(setup.quirks())
  Firing {
    setup,
    burners: burners.gentle,
    notebook: Notebook(),
    minute: 0,
    atmospheres: [],
    tally: 0,
    history: [kiln.wares],
    kiln,
    shutoff: none,
  }
}

pub spec fn Firing.true_heat(self, shelf: Shelf) -> Heat { @kiln.ware(shelf).heat }

pub spec fn Firing.thermometer(self) -> Int { @kiln.thermometer() }

pub spec fn Firing.estimated_heat(self, shelf: Shelf) -> Heat { @notebook.estimate.heat(shelf) }

// Each shelf that was at 700 °C has gained heatwork since then, and so has the estimate of each
// that the console thought was.
pub spec fn Firing.has_built_on(self, then: Firing) -> Bool {
  every shelf: Shelf {
    (if then.kiln.ware(shelf).degrees() >= 700 { @true_heat(shelf) > then.true_heat(shelf) })
      and (if then.notebook.estimate.degrees(shelf) >= 700 {
        @estimated_heat(shelf) > then.estimated_heat(shelf)
      })
  }
}

// The notebook is as it was then, followed by one reading for each minute that has passed.
pub spec fn Firing.has_only_read_since(self, then: Firing) -> Bool {
  (notes, earlier) = (@notebook.notes, then.notebook.notes)
  notes.size == earlier.size + @minute - then.minute
    and notes.starts_with(earlier)
    and every i in earlier.size..notes.size { notes[i] is :reading(_) }
}

pub fn Firing.shut_off_at(self) -> Int? { @shutoff?.minute }

pub fn Firing.is_lit(self) -> Bool { @shutoff is none }

pub fn Firing.is_cold(self) -> Bool {
  not @is_lit() and @kiln.wares.all(ware => ware.degrees() < cool_enough_to_open)
}

// There's nothing left to advise once the gas is off.
pub fn Firing.advice(self) -> Advice? {
  claim result == if @is_lit() { some(advice.advise(@notebook, @setup.load)) } else { none }

  // It counts on gas that isn't there only while there's still over an hour in which to go hotter,
  // and it says to do so. Otherwise the shelves are named for a time that can be reached.
  claim if result is some(given) and given.plan.wait > max(16 * 60 - @minute, 0) {
    given.action == :climb and @minute < 15 * 60
  }

  if not @is_lit() { return none }
  advice.advise(@notebook, @setup.load)
}

pub fn Firing.preview(self) -> Preview {
  // It's made from what the console knows, and not from the kiln.
  claim result == preview.foresee(@notebook, @setup.load, @tally)

  preview.foresee(@notebook, @setup.load, @tally)
}

// While the gas is on, the question has no news of cracks that the advice has kept back.
pub proof fn the_advice_and_the_question_agree_on_cracks(firing: Firing) {
  claim if firing.advice() is some(given) {
    every verdict in firing.preview().verdicts { verdict.finish.is_cracked == given.is_cracked }
  }
}

pub fn Firing.adjust(edit self, burners: Burners) {
  claim identical(self, (old self).adjusted(burners))

  if @is_lit() { @burners = burners }
}

pub fn Firing.shut_off(edit self) {
  claim not @is_lit()
  claim identical(@kiln, old @kiln) and identical(@notebook, old @notebook)

  if not @is_lit() { return }
  @burners = burners.closed
  @shutoff = Shutoff { minute: @minute, kiln: @kiln }
}

pub fn Firing.pass_minute(edit self) {
  // Heat never decreases. It builds on any shelf that's hot enough, even after the shutoff.
  claim every shelf: Shelf { @true_heat(shelf) >= old @true_heat(shelf) }
  claim every shelf: Shelf {
    if old @kiln.ware(shelf).degrees() >= heatwork.threshold {
      @true_heat(shelf) > old @true_heat(shelf)
    }
  }

  // How much it builds depends on the shelf's temperature alone.
  claim every shelf: Shelf {
    @true_heat(shelf) == old @true_heat(shelf) + heatwork.minute_at(old @kiln.ware(shelf).degrees())
  }

  // The estimate builds in the same way, from the temperature that the console believes.
  claim every shelf: Shelf {
    @estimated_heat(shelf)
      == old @estimated_heat(shelf) + heatwork.minute_at(old @notebook.estimate.degrees(shelf))
  }

  // The gas runs out after 16 hours, and no sooner.
  claim @is_lit() == (old @is_lit() and @minute < 16 * 60)

  // The console is told the thermometer's reading, and nothing more.
  claim @notebook.notes == old @notebook.notes + [:reading(@kiln.thermometer())]

  // The tally goes by the flame and the reading that the minute began with, and not by the truth.
  spec is_tallied =
    old @burners.atmosphere() is :reducing | :smoky and old @notebook.estimate.reading >= 900
  claim @tally == old @tally + (if is_tallied { 1 } else { 0 })

  atmosphere = @burners.atmosphere()
  if atmosphere.is_reduction() and @notebook.estimate.reading >= coloring_celsius { @tally += 1 }
  @atmospheres.push(atmosphere)
  @kiln.pass_minute(@burners)
  @history.push(@kiln.wares)
  @notebook.record(:reading(@kiln.thermometer()))
  @minute += 1
  if @minute >= burners.longest_burn { @shut_off() }
}

// A look takes a minute.
pub fn Firing.look(edit self, spyhole: Spyhole) {
  claim every shelf: Shelf { @true_heat(shelf) >= old @true_heat(shelf) }

  // The console is told how that shelf's cones stand, and then the next reading.
  claim @notebook.notes
    == old @notebook.notes + [
      :look(spyhole, cones.glimpse(old @true_heat(spyhole.shelf), glazes.pack_for(@setup.load))),
      :reading(@kiln.thermometer()),
    ]

  @notebook.record(:look(spyhole, @kiln.open(spyhole, glazes.pack_for(@setup.load))))
  @pass_minute()
}

// Lets this many minutes pass, but stops once the kiln is cold.
pub fn Firing.wait(edit self, minutes: Int) {
  claim identical(self, (old self).left_for(minutes))
  claim if minutes > 0 and not old @is_cold() { @has_built_on(old self) }

  for passed in 0..minutes {
    invariant identical(self, (old self).left_for(passed))
    invariant @has_only_read_since(old self)
    invariant if passed == 0 { identical(self, old self) } else { @has_built_on(old self) }

    if @is_cold() {
      proof waits_add_up(old self, passed, minutes - passed)
      return
    }

    @pass_minute()
  }
}

// Waits until a kiln that has been shut off can be opened.
pub fn Firing.cool(edit self) {
  claim every shelf: Shelf { @true_heat(shelf) >= old @true_heat(shelf) }
  claim if old @is_lit() { identical(self, old self) } else { @is_cold() }

  // It only lets the minutes pass, so it can be recorded as a wait.
  claim identical(self, (old self).left_for(@minute - old @minute))

  // The heatwork and its estimate both go on building as it cools.
  claim if not old @is_lit() and not old @is_cold() { @has_built_on(old self) }

  if @is_lit() { return }
  while not @is_cold() {
    invariant identical(self, (old self).left_for(@minute - old @minute))
    invariant @has_only_read_since(old self)
    invariant identical(self, old self) or @has_built_on(old self)

    @pass_minute()
  }
}

pub fn Firing.unload(self) -> Unloading? {
  claim (result is not none) == @is_cold()
  claim if result is not none { not @is_lit() }

  // Each shelf's result has its own name, glaze, heatwork and estimate.
  claim if result is some(found) {
    identical(found.history, @history) and every shelf: Shelf {
      outcome = found.outcomes[Int(shelf)]
      outcome.verdict.shelf == shelf
        and outcome.verdict.glaze == @setup.load[Int(shelf)]
        and outcome.heat == @true_heat(shelf)
        and outcome.estimated == @estimated_heat(shelf)
    }
  }

  // Each shelf is judged by its own glaze and all of its true heatwork, with none left to come.
  claim if result is some(found) {
    every shelf: Shelf {
      found.outcomes[Int(shelf)].verdict.finish.fate
          == @setup.load[Int(shelf)].fate(@true_heat(shelf))
        and heatwork.minute_at(@kiln.ware(shelf).degrees()) == 0
    }
  }

  // Each gives its true minutes of reduction, and has come out well exactly when it's mature,
  // uncracked and not off color.
  claim if result is some(found) {
    every shelf: Shelf {
      (outcome, glaze, ware) =
        (found.outcomes[Int(shelf)], @setup.load[Int(shelf)], @kiln.ware(shelf))
      is_off_color = (glaze.flame() == :reduction and ware.reduced_minutes < 45)
        or (glaze.flame() == :oxidation and ware.reduced_minutes >= 45)
      outcome.reduced_minutes == ware.reduced_minutes
        and outcome.verdict.finish.is_off_color(glaze) == is_off_color
        and outcome.verdict.is_saleable()
          == (glaze.fate(ware.heat) == :mature and ware.strained_minutes < 20 and not is_off_color)
    }
  }

  if not @is_cold() { return none }
  shutoff = try @shutoff
  then = shutoff.kiln
  Unloading {
    outcomes: [
      @outcome(:top, then),
      @outcome(:upper, then),
      @outcome(:lower, then),
      @outcome(:bottom, then),
    ],
    history: @history,
    shut_off_at: shutoff.minute,
    drift: then.drift(),
  }
}

fn Firing.outcome(self, shelf: Shelf, at_shutoff: Kiln) -> Outcome {
  (glaze, ware) = (@setup.load[Int(shelf)], @kiln.ware(shelf))
  Outcome {
    verdict: Verdict { shelf, glaze, finish: unloading.finish(glaze, ware) },
    heat: ware.heat,
    heat_at_shutoff: at_shutoff.ware(shelf).heat,
    estimated: @notebook.estimate.heat(shelf),
    reduced_minutes: ware.reduced_minutes,
  }
}

// The rest of this file is for claims, which can't call a method that edits. Each of these gives
// the firing that one of the methods above would leave.

pub spec fn Firing.adjusted(self, burners: Burners) -> Firing {
  if @shutoff is none { Firing { ..self, burners } } else { self }
}

pub fn Firing.after_a_look(self, spyhole: Spyhole) -> Firing {
  var later = copy self
  later.look(spyhole)
  later
}

pub fn Firing.after_shutting_off(self) -> Firing {
  var later = copy self
  later.shut_off()
  later
}

fn Firing.a_minute_later(self) -> Firing {
  var later = copy self
  later.pass_minute()
  later
}

// The firing once it has been left alone for this long, or until it's cold.
pub spec fn Firing.left_for(self, minutes: Int) -> Firing {
  claim if @is_cold() { identical(result, self) }

  if minutes <= 0 { return self }
  so_far = @left_for(minutes - 1)
  if so_far.is_cold() { so_far } else { so_far.a_minute_later() }
}

pub proof fn waits_add_up(firing: Firing, first: Int, second: Int) {
  require first >= 0 and second >= 0

  claim identical(firing.left_for(first).left_for(second), firing.left_for(first + second))

  if second > 0 { waits_add_up(firing, first, second - 1) }
}
