import ./reminders { Reminder }
import ./shutoff { Plan, Window }
import ./timing { Action }

fn saying(action: Action, reminders: List<Reminder> = [], wait: Int = 5) -> Advice {
  plan = Plan { wait, windows: [Window { opens: 0, closes: 9 }; 4] }
  Advice { action, reminders, plan, gas_left: 500 }
}

test "it rings when a cue appears, and not while it lasts" {
  var alarm = Alarm()
  expect not alarm.rings(saying(:climb), 1)
  expect alarm.rings(saying(:hold), 2)
  for minute in 3..100 { expect not alarm.rings(saying(:hold), minute) }
  expect alarm.rings(saying(:hold, wait: 10), 100)
  expect alarm.rings(saying(:shut_off), 101)
}

test "a cue that flickers rings once, until it has been gone for a while" {
  var alarm = Alarm()
  stalled = saying(:climb, reminders: [:stalled])
  expect alarm.rings(stalled, 1)
  expect not alarm.rings(stalled, 30)
  expect alarm.rings(stalled, 60)
}

test "a stall rings while a look is being asked for, and not again once it's taken" {
  var alarm = Alarm()
  expect alarm.rings(saying(:climb, reminders: [:look([:top])]), 1)
  for minute in 2..50 {
    both = saying(:climb, reminders: [:look([:top]), :stalled])
    expect alarm.rings(both, minute) == (minute == 2)
  }

  expect not alarm.rings(saying(:climb, reminders: [:stalled]), 50)
}

// It hears a minute's advice again whenever a valve is turned.
test "a warning of cracks rings just when it wasn't given in the last two minutes" (
  warnings: List<Bool>,
) {
  var alarm = Alarm()
  for minute, is_warned in warnings {
    given = saying(:climb, reminders: if is_warned { [:too_fast] } else { [] })
    is_new = is_warned and not warnings[max(minute - 2, 0)..minute].has(true)
    expect alarm.rings(given, minute) == is_new
    expect not alarm.rings(given, minute)
  }
}
