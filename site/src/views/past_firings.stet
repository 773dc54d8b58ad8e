// The logbook, as a table on the first screen.
import fields
import extra/data_table

import ../logbook { Entry }
import ../rules/shelves { Shelf }
import ../rules/unloading
import ./pots
import ./verdict
import ./words

data Line { number: Int, kiln: Text, shut_off_at: Int, saleable: Int }
Line is fields.Fields

fn line_for(entry: Entry) -> Line {
  Line {
    number: entry.number,
    kiln: entry.script.setup.model.label,
    shut_off_at: entry.shut_off_at,
    saleable: unloading.count_saleable(entry.verdicts()),
  }
}

pub view PastFirings() {
  live columns = [
    data_table.column("number", "Firing", width: 110),
    data_table.column("kiln", "Kiln", width: 140),
    data_table.column("shut_off_at", "Gas off", width: 110),
    data_table.column("saleable", "Good shelves", width: 150),
    data_table.column("pots", "Top to bottom", sortable: false, width: 170, has_data: false),
  ]
  live table = data_table.table(
    logbook.entries.map(line_for),
    line => "{line.number}",
    @columns,
    is_paged: false,
  )

  <section class="past panel" aria-label="Logbook">
    <h3 class="eyebrow">"Logbook, which keeps your last {logbook.most_entries} firings"</h3>
    <data_table.Table table={@table} label="Past firings" style.max-height="20rem">
      view cell(line, field) {
        entry = logbook.entries.first_where(it => it.number == line.number) else return
        match field {
          "number" => <button class="link" on.click={logbook.reopen(entry)}>
            "Firing {line.number}"
          </button>
          "shut_off_at" => "{words.clock(line.shut_off_at)}"
          "saleable" => "{line.saleable} of 4"
          "pots" => <Samples entry={entry}/>
          else => "{line.kiln}"
        }
      }
    </data_table.Table>
  </section>
}

// One pot from each shelf.
view Samples(entry: Entry) {
  <svg
    viewBox="-28 -57 206 61"
    role="img"
    aria-label={entry.verdicts().map(it => verdict.in_words(it)).join(", ")}
  >
    for shelf in Shelf.all {
      <g transform="translate({50 * Int(shelf)} 0)">
        <pots.Pot
          form={:vase}
          glaze={entry.script.setup.load[Int(shelf)]}
          finish={entry.finishes.get(Int(shelf))}
        />
      </g>
    }
  </svg>
}
