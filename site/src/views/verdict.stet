// A shelf's verdict as the potter reads it, which is the same before a shutoff and after.
import ../rules/preview { Preview }
import ../rules/unloading { Verdict }

// style.css colors it by these classes. `detail` follows the words.
pub view VerdictLabel(verdict: Verdict, detail: Str = "", ...strong) {
  <strong
    class={verdict.finish.fate.name}
    class.cracked={verdict.finish.is_cracked}
    class.off-color={verdict.finish.shows_off_color(verdict.glaze)}
    ...
  >
    "{in_words(verdict)}{detail}"
  </strong>
}

pub fn in_words(verdict: Verdict) -> Str {
  finish = verdict.finish
  if finish.shows_off_color(verdict.glaze) {
    return if finish.is_cracked { "Cracked and off color" } else { "Mature but off color" }
  }

  if finish.is_cracked { return "Cracked" }
  match finish.fate {
    :underfired => "Underfired"
    :mature => "Mature"
    :overfired => "Overfired"
  }
}

pub proof fn the_count_is_of_plain_mature_shelves(expected: Preview) {
  claim unloading.count_saleable(expected.verdicts)
    == expected.verdicts.count(verdict => in_words(verdict) == "Mature")
}
