// The firing that's on the screen, and the clock that moves it along.
import ./rules/alarm { Alarm }
import ./rules/burners { Burners }
import ./rules/firing { Firing }
import ./rules/glazes { Glaze }
import ./rules/setup { Model, Setup }
import ./rules/shelves { Shelf, Spyhole }
import ./rules/unloading { Unloading }

pub table Speed | minutes_a_second: Int {
  slow          | 2
  steady        | 10
  fast          | 30
}

pub type Stage = loading | firing | unloaded(Unloading)

pub var stage = Stage.loading
pub var setup = Setup {}
pub var current = Firing(Setup {})
pub var is_running = false
pub var speed = Speed.steady
pub var pauses_for_news = true

var alarm = Alarm()

pub live advice = @current.advice()

pub fn choose_kiln(model: Model) { @setup.model = model }

pub fn choose_glaze(shelf: Shelf, glaze: Glaze) { @setup.load[Int(shelf)] = glaze }

pub fn light() {
  @current = Firing(Setup { ..@setup, seed: Random.below(1_000_000) })
  @alarm = Alarm()
  @stage = :firing
  @is_running = true
}

pub fn start_over() {
  pause()
  @stage = :loading
}

pub fn look(spyholes: [Spyhole]) {
  for spyhole in spyholes {
    @current.look(spyhole)
    listen()
  }
}

pub fn adjust(burners: Burners) { @current.adjust(burners) }

pub fn shut_off() { @current.shut_off() }

pub fn unload() {
  pause()
  @current.cool()
  @stage = :unloaded(@current.unload() else return)
}

pub fn pause() { @is_running = false }

pub fn toggle_clock() { @is_running = not @is_running }

pub fn set_speed(speed: Speed) { @speed = speed }

pub fn set_pauses_for_news(is_on: Bool) { @pauses_for_news = is_on }

pub fn pass(minutes: Int) {
  for _ in 0..minutes {
    @current.pass_minute()
    listen()
  }
}

// The alarm hears every minute, even while the clock is stopped, so that old news can't ring it.
fn listen() {
  given = @advice else return
  if @alarm.rings(given, @current.minute) and @pauses_for_news { pause() }
}

task run_clock {
  run while @is_running

  loop {
    await sleep(1s / @speed.minutes_a_second)
    pass(1)
    if @current.is_cold() { pause() }
  }
}
