// The thermometer's trace, with the spells of reduction and the looks at cones.
import ../rules/burners { Atmosphere }
import ../session
import ./plot { Frame, Plot, Tick }

// The chart starts out ten hours wide and grows with the firing. It leaves off the long, dull end
// of the cooling.
fn frame_for(minute: Int, shut_off_at: Int?, hottest: Int) -> Frame {
  shown = min(minute, (shut_off_at else minute) + 120)
  Frame {
    first: 0,
    last: 60 * max(10, shown / 60 + 1),
    low: 0.0,
    high: F64(max(1400, hottest + 20)),
  }
}

data Spell { key first: Int, minutes: Int }

fn spells_of_reduction(atmospheres: [Atmosphere]) -> List<Spell> {
  var spells = List<Spell>()
  for minute, atmosphere in atmospheres {
    if not atmosphere.is_reduction() { continue }
    if minute > 0 and atmospheres[minute - 1].is_reduction() {
      spells[spells.size - 1].minutes += 1
    } else {
      spells.push(Spell { first: minute, minutes: 1 })
    }
  }

  spells
}

pub view LogChart() {
  live readings = session.current.notebook.readings()
  live shut_off_at = session.current.shut_off_at()
  live frame = frame_for(session.current.minute, @shut_off_at, @readings.max() else 0)

  <section class="panel" aria-label="Firing log">
    <header>
      <h2 class="eyebrow">"Firing log"</h2>
      <span class="key trace">"thermometer, °C"</span>
      <span class="key spell">"reduction"</span>
      <span class="key look">"cones seen"</span>
    </header>
    <Plot
      label="The thermometer’s readings since lighting"
      frame={@frame}
      ticks={[0, 300, 600, 900, 1200].map(level => Tick { value: F64(level), label: "{level}" })}
      shut_off_at={@shut_off_at}
    >
      for spell in spells_of_reduction(session.current.atmospheres) {
        <rect class="spell" x={@frame.x(spell.first)} width={@frame.x(spell.minutes)} height="100"/>
      }
      <polyline class="trace" points={@frame.points(@readings.map(reading => F64(reading)))}/>
      for look in session.current.notebook.looks() key look.minute {
        <path class="look" d="M{@frame.x(look.minute)} {@frame.y(F64(look.reading))}h0"/>
      }
    </Plot>
  </section>
}

expect frame_for(599, none, 20).last == 600 and frame_for(600, none, 20).last == 660
expect frame_for(1500, 530, 1480) == Frame { first: 0, last: 660, low: 0.0, high: 1500.0 }

expect spells_of_reduction([:smoky, :neutral, :reducing, :smoky, :unlit])
  == [Spell { first: 0, minutes: 1 }, Spell { first: 2, minutes: 2 }]
