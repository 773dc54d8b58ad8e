import json
import test_tabs { BrowserTab, css }

import ./potter { Saved, reopened, text, time }
import ./rules/burners { Burners }
import ./rules/firing { Firing }
import ./rules/glazes { Pick }
import ./rules/helpers
import ./rules/shelves { Spyhole }
import ./views/shelf_sentences
import ./views/verdict
import ./views/words

type Press =
  | one_minute
  | ten_minutes
  | look(Spyhole)
  | valves(Burners)
  | fast
  | guide
  | reload
  | ask

type Presses = List<Press> where it.size <= 12

// Does the same on the page and to a firing that the page has never touched.
fn press_on_both(tab: BrowserTab, edit model: Firing, press: Press) {
  match press {
    :one_minute => {
      tab.click("+1 min")
      model.pass_minute()
    }
    :ten_minutes => {
      tab.click("+10 min")
      for _ in 0..10 { model.pass_minute() }
    }
    :look(spyhole) => {
      tab.click("Look at the {spyhole.name} cones")
      model.look(spyhole)
    }
    :valves(setting) => {
      potter.set(tab, setting.gas, setting.air, damper: setting.damper)
      model.adjust(setting)
    }
    :fast => tab.click("fast")
    :guide => {
      tab.click("Guide")
      tab.click("Close")
    }
    :reload => tab.reload()
    :ask => ask_and_keep_firing(tab, model)
  }
}

// It leaves the button alone if one press would shut off.
fn ask_and_keep_firing(tab: BrowserTab, model: Firing) {
  verdicts = model.preview().verdicts.map(it => copy verdict.in_words(it))
  well = verdicts.count(it => it == "Mature")
  is_advised = model.advice()?.action == :shut_off
  if is_advised and well == 4 { return }
  tab.click("Shut off")
  expect tab.texts(css(".expected")) == verdicts
  expect text(tab, ".count").starts_with(["None", "One", "Two", "Three", "All four"][well])
  expect text(tab, ".question").contains("early") == not is_advised
  tab.click("Keep firing")
}

fn expect_console(tab: BrowserTab, model: Firing) {
  estimate = model.notebook.estimate
  given = model.advice() else panic("the gas is on")
  (plan, close) = (given.plan, given.close_calls)
  expect time(tab) == words.clock(model.minute)
  expect text(tab, ".reading") == "{estimate.reading} °C"
  expect tab.texts(css(".progress"))
    == Shelf.all.map(it => "{estimate.degrees(it)} °C · {words.cone(estimate.heat(it))}")
  expect tab.count(css("path.look")) == model.notebook.looks().size
  expect text(tab, ".close-call")
    == if close.is_empty() { "" } else { shelf_sentences.close_calls(close) }
  if plan.suits_all() {
    expect tab.count(css(".conflict")) == 0
  } else {
    expect text(tab, ".conflict").starts_with(shelf_sentences.conflict(plan))
  }
}

// It starts at about cone 8, where every press can change the advice.
test "whatever is pressed, the page shows the firing that those presses make" (
  seed: Int,
  picks: [Pick; 4],
  presses: Presses,
) with test_tabs {
  set_time_limit(120s)

  steps = script.to_red_heat + [:adjust(Burners { gas: 66, air: 58, damper: 50 }), :wait(190)]
  start = Script { setup: Setup { model: :borrowed, seed, load: glazes.picked(picks) }, steps }
  tab = reopened(start)
  var model = start.replay()
  for press in presses {
    press_on_both(tab, edit model, press)
    expect_console(tab, model)
  }

  potter.unload(tab)
  found = helpers.unload(edit model)
  expect tab.texts(css(".verdict"))
    == found.outcomes.map(it => "{verdict.in_words(it.verdict)} · {words.cone(it.heat)}")
  saved = json.decode<Saved>(tab.stored(:session, "bookmark") else "")
  expect saved.script.replay() == model
}
