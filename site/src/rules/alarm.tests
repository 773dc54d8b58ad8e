import ./advice { Action, Reminder }
import ./shutoff { Plan, Window }

fn saying(action: Action, reminder: Reminder? = none, wait: Int = 5) -> Advice {
  plan = Plan { wait, windows: [Window { opens: 0, closes: 9 }; 4] }
  Advice { action, reminder, plan, gas_left: 500 }
}

test "it rings when a cue appears, and not while it lasts" {
  var alarm = Alarm()
  expect not alarm.rings(saying(:climb), 1)
  expect alarm.rings(saying(:hold), 2)
  for minute in 3..100 { expect not alarm.rings(saying(:hold), minute) }
  expect alarm.rings(saying(:hold, wait: 10), 100)
  expect alarm.rings(saying(:shut_off), 101)
}

test "a cue that flickers rings once, until it has been gone for a while" {
  var alarm = Alarm()
  stalled = saying(:climb, reminder: :stalled)
  expect alarm.rings(stalled, 1)
  expect not alarm.rings(stalled, 30)
  expect alarm.rings(stalled, 60)
}
