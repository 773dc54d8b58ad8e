// What the potter can do to the firing that's on the screen, and the clock that moves it along.
import ./next_load
import ./on_screen
import ./rules/alarm { Alarm }
import ./rules/burners { Burners }
import ./rules/script { Minutes, Script, Step }
import ./rules/setup { Setup }
import ./rules/shelves { Spyhole }
import ./rules/unloading { Unloading }

pub table Speed | minutes_a_second: Int {
  slow          | 2
  steady        | 10
  fast          | 30
}

pub type Stage = loading | firing | unloaded(Unloading)

pub var stage = Stage.loading
pub var is_running = false
pub var speed = Speed.steady
pub var pauses_for_news = true

var alarm = Alarm()

// Code that runs for each minute reads the var and not `current`, which is twice as slow there.
pub live current = on_screen.rehearsal.firing
pub live recording = on_screen.rehearsal.recording
pub live advice = on_screen.rehearsal.firing.advice()

pub fn light(head_start: List<Step> = []) {
  open(Script {
    setup: Setup { ..next_load.setup, seed: Random.below(1_000_000) },
    steps: head_start,
  })

  @is_running = true
}

pub fn go_back_to(minute: Minutes) {
  spec lit_with = (old @recording).setup
  claim before on_screen.replace(opened) { opened.setup == lit_with }

  open(@recording.until(minute))
}

// Brings back a firing where its script leaves off, with the clock stopped.
pub fn open(opened: Script) {
  claim before on_screen.replace(given) { given == opened }

  on_screen.replace(opened)
  next_load.start_from(opened.setup)
  (@alarm, @stage) = (Alarm(), :firing)
  listen()
  pause()
}

pub fn adjust(burners: Burners) {
  claim before on_screen.perform(step) { step == :adjust(burners) }

  perform(:adjust(burners))
}

pub fn look(spyholes: [Spyhole]) {
  claim before on_screen.perform(step) { step is :look(spyhole) and spyholes.has(spyhole) }

  for spyhole in spyholes { perform(:look(spyhole)) }
}

pub fn pass(minutes: Int) {
  claim before on_screen.perform(step) { step == :wait(1) }

  for _ in 0..minutes { perform(:wait(1)) }
}

pub fn shut_off() {
  claim before on_screen.perform(step) { step == :shut_off }

  perform(:shut_off)
}

fn perform(step: Step) {
  claim after on_screen.perform(_) returned _ { listen called }

  on_screen.perform(step)
  listen()
}

// The alarm hears every minute, even while the clock is stopped, so that old news can't ring it.
fn listen() {
  spec firing = (old on_screen.rehearsal).firing
  claim if firing.is_lit() { Alarm.rings called }
  claim before Alarm.rings(_, heard, minute) {
    firing.advice() == heard and minute == firing.minute
  }

  claim if @pauses_for_news and Alarm.rings returned true { not @is_running }

  given = @advice else return
  if @alarm.rings(given, on_screen.rehearsal.firing.minute) and @pauses_for_news {
    pause()
    prove not @is_running
  }
}

pub fn show_results() {
  pause()
  on_screen.cool()
  @stage = :unloaded(@current.unload() else return)
}

pub fn start_over() {
  pause()
  @stage = :loading
}

pub fn pause() { @is_running = false }

pub fn toggle_clock() { @is_running = not @is_running }

pub fn set_speed(speed: Speed) { @speed = speed }

pub fn set_pauses_for_news(is_on: Bool) { @pauses_for_news = is_on }

task run_clock {
  run while @is_running

  loop {
    await sleep(1s / @speed.minutes_a_second)
    pass(1)
    if on_screen.rehearsal.firing.is_cold() { pause() }
  }
}
