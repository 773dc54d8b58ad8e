// The two spyholes. Each shows its cones as they were at the last look, and not as they are now.
import icons { Icon }

import ../rules/cones { Bend, Glimpse }
import ../rules/glazes
import ../rules/notebook { Look }
import ../rules/shelves { Spyhole }
import ../session
import ./glow
import ./words

pub view Spyholes() {
  live looks = session.current.notebook.looks()

  <section class="spyholes" aria-label="Spyholes">
    for spyhole in Spyhole.all {
      <Peephole spyhole={spyhole} last={@looks.last_where(look => look.spyhole == spyhole)}/>
    }
  </section>
}

view Peephole(spyhole: Spyhole, last: Look?) {
  live is_due = session.current.is_lit() and session.current.notebook.is_look_due(spyhole)

  <div class="peephole panel {spyhole.name}">
    <header>
      <h2 class="eyebrow">"{spyhole.shelf.label} cones"</h2>
      <button
        class="small"
        class.primary={@is_due}
        aria-label="Look at the {spyhole.name} cones"
        on.click={session.look([spyhole])}
      >
        <Icon name={icons.eye}/>
        "Look"
      </button>
    </header>
    if last is some(look) {
      <Pack key={look.minute} look={look}/>
      <p>"{words.clock(look.minute)} · {describe(look.glimpse)}"</p>
    } else {
      pack = glazes.pack_for(session.current.setup.load)
      <div class="plug">
        "The plug is in."<small>"Cones {pack.map(cone => "{cone.number}").join(", ")}"</small>
      </div>
      <p>"A look takes a minute."</p>
    }
  </div>
}

// The view flares with the kiln's color, and then fades to a sketch.
view Pack(look: Look) {
  live color = glow.color_at(look.reading)

  // There's room for seven cones at full size.
  live scale = (7.0 / F64(look.glimpse.sightings.size)).round_to(3)

  <svg viewBox="0 0 240 66" aria-hidden="true">
    <rect class="flare" width="240" height="66" fill={@color}/>
    <rect class="pat" x="5" y="46" width="230" height="5" rx="2.5"/>
    for i, seen in look.glimpse.sightings {
      <g transform="translate({14.0 + F64(32 * i) * @scale} 47)">
        <path class="cone" transform="scale({@scale})" d={silhouette(seen.bend)}/>
        <text y="15">{seen.cone.number}</text>
      </g>
    }
  </svg>
}

// A cone's spine is an arc that curls further as it softens, until its tip meets the shelf.
fn silhouette(bend: Bend) -> Text {
  segments = 10
  var left = List<Text>(), right = List<Text>(), x = 0.0, y = 0.0
  for i in 0..=segments {
    along = F64(i) / F64(segments)
    angle = 0.1 + F64(bend) * 0.48 * along
    half_width = 4.2 * (1.0 - along) + 0.4
    (dx, dy) = (half_width * angle.cos(), half_width * angle.sin())
    left.push("{(x - dx).round_to(1)} {(y - dy).round_to(1)}")
    right.push("{(x + dx).round_to(1)} {(y + dy).round_to(1)}")
    turned = angle + F64(bend) * 0.024
    (x, y) = (x + 3.8 * turned.sin(), y - 3.8 * turned.cos())
  }

  "M{(left + right.reversed()).join(" L")}Z"
}

// A potter notes the last cone that's down, and any that are on their way.
fn describe(glimpse: Glimpse) -> Text {
  var last_down = List<Text>(), bending = List<Text>()
  for seen in glimpse.sightings {
    match seen.bend {
      0 => {}
      6 => last_down = ["{seen.cone.number} down"]
      else => bending.push("{seen.cone.number} at {seen.bend} o’clock")
    }
  }

  if last_down.is_empty() and bending.is_empty() { return "all standing" }
  (last_down + bending).join(", ")
}
