// Decides when the advice has changed enough to stop the clock for.
import ./advice { Advice }

// A cue is news again only when `quiet_minutes` have passed since it was last heard, so 3 means
// after two minutes without it. Otherwise a reading that wavers by a degree would stop the clock
// over and over.
table Cue  | quiet_minutes: Int {
  hold     | 30
  shut_off | 2
  conflict | 30
  too_fast | 3
  cracked  | 30
  stalled  | 30
  look     | 2
  low_gas  | 30
}

fn cues(advice: Advice) -> List<Cue> {
  Cue.all.filter(cue => match cue {
    :hold => advice.action == :hold
    :shut_off => advice.action == :shut_off
    :conflict => not advice.plan.suits_all()
    :too_fast => advice.reminders.has(:too_fast)
    :cracked => advice.is_cracked
    :stalled => advice.reminders.has(:stalled)
    :look => not advice.looks().is_empty()
    :low_gas => advice.is_short_of_gas()
  })
}

pub type Alarm { last_heard: Map<Cue, Int> }

pub fn Alarm.new() -> Alarm { Alarm { last_heard: Map() } }

// Takes each minute's advice in turn, and says whether there's news in it.
pub fn Alarm.rings(edit self, advice: Advice, minute: Int) -> Bool {
  // It remembers the last minute at which the potter was warned of cracks.
  spec is_warned = advice.reminders.has(:too_fast)
  spec last_warned = (old @last_heard).get(:too_fast)
  claim @last_heard.get(:too_fast) == if is_warned { some(minute) } else { last_warned }

  // That warning always rings, unless it was given in one of the last two minutes.
  claim if is_warned and not (last_warned is some(last) and last >= minute - 2) { result }

  // So does the first word that the pots have cracked.
  claim if advice.is_cracked and not (old @last_heard).has(:cracked) { result }

  heard = cues(advice)
  is_news = heard.any(cue => @is_news(cue, minute))
  for i, cue in heard {
    invariant @last_heard.get(:too_fast)
      == if heard[..i].has(:too_fast) { some(minute) } else { last_warned }

    @last_heard[cue] = minute
  }

  is_news
}

fn Alarm.is_news(self, cue: Cue, minute: Int) -> Bool {
  last = @last_heard.get(cue) else return true
  minute - last >= cue.quiet_minutes
}
