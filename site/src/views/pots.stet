// Drawings of pots. Each stands on the origin, and takes its colors from pots.css.
import colors { Color }

import ../rules/glazes { Glaze }
import ../rules/shelves { Shelf }
import ../rules/unloading { Finish }
import ./glow

// `clip` refers to the form's outline in Definitions. `dip_line` is where the second glaze, which
// was dipped over the rim, leaves off.
pub table Form | clip: Literal       | dip_line: Int {
  bottle       | "url(#form-bottle)" | -33
  bowl         | "url(#form-bowl)"   | -22
  jar          | "url(#form-jar)"    | -33
  jug          | "url(#form-jug)"    | -35
  mug          | "url(#form-mug)"    | -25
  vase         | "url(#form-vase)"   | -38
}

table outline(form: Form) -> Str {
  :bottle => "M-9 0C-23-10-22-30-6-38C-3-41-3-48-5-54H5C3-48 3-41 6-38C22-30 23-10 9 0Z"
  :bowl   => "M-8 0V-3C-17-7-22-16-23-27H23C22-16 17-7 8-3V0Z"
  :jar    => "M-11 0C-21-12-23-32-11-39V-43H-3C-7-51 7-51 3-43H11V-39C23-32 21-12 11 0Z"
  :jug    => "M-12 0C-18-14-17-26-10-36C-9-42-12-46-17-50H10C9-45 9-41 10-36C17-26 18-14 12 0Z"
  :mug    => "M-11 0C-14-8-13-20-12-31H12C13-20 14-8 11 0Z"
  :vase   => "M-8 0C-12-14-22-32-16-42C-13-47-7-47-6-49L-8-54H8L6-49C7-47 13-47 16-42C22-32 12-14 8 0Z"
}

table handle(form: Form) -> Str? {
  :jug => "M9-43C25-44 24-23 14-19"
  :mug => "M11-25C23-26 23-9 11-9"
  _    => none
}

table forms_on(shelf: Shelf) -> [Form; 4] {
  :top    => [:mug, :bottle, :jar, :bowl]
  :upper  => [:vase, :bowl, :bottle, :jug]
  :lower  => [:bowl, :jug, :vase, :mug]
  :bottom => [:jar, :mug, :bowl, :bottle]
}

// Every drawing of a pot refers to these, so the page draws them once.
pub view Definitions() {
  <svg class="definitions" aria-hidden="true">
    <defs>
      for form in Form.all {
        <clipPath id="form-{form.name}"><path d={outline(form)}/></clipPath>
      }
      <linearGradient id="roundness">
        <stop offset="0" stop-color="black" stop-opacity="0.25"/>
        <stop offset="0.3" stop-color="white" stop-opacity="0.14"/>
        <stop offset="0.55" stop-color="black" stop-opacity="0"/>
        <stop offset="1" stop-color="black" stop-opacity="0.45"/>
      </linearGradient>
    </defs>
  </svg>
}

// A shelf's four pots, centered on the origin. They have no finish until they've been fired.
pub view Row(shelf: Shelf, glaze: Glaze, finish: Finish?, celsius: Int = 20) {
  for i, form in forms_on(shelf) key i {
    <g transform="translate({i * 46 - 69} 0)">
      <Pot form={form} glaze={glaze} finish={finish}/>
      if celsius > 400 { <Glow form={form} celsius={celsius}/> }
    </g>
  }
}

fn own_color(glaze: Glaze) -> Color? {
  if glaze is :mine(recipe) { recipe.color } else { none }
}

pub view Pot(form: Form, glaze: Glaze, finish: Finish?) {
  live fate = finish?.fate
  live is_off_color = finish?.shows_off_color(glaze) == true

  <g
    class="pot {glaze.name}"
    style.--own={own_color(glaze)}
    class.raw={finish is none}
    class.reduced={finish?.is_reduced else true}
    class.off-color={@is_off_color}
    class.underfired={@fate == :underfired}
    class.overfired={@fate == :overfired}
  >
    if @fate == :overfired { <ellipse class="puddle" rx="19" ry="2.5"/> }
    <g class="shape">
      if handle(form) is some(curve) { <path class="handle" d={curve}/> }
      <g clip-path={form.clip}>
        <rect class="body" x="-30" y="-60" width="60" height="60"/>
        <path class="dip" transform="translate(0 {form.dip_line})" d={dip}/>
        if @is_off_color { <path class="blotches" d={blotches}/> }
        <rect class="foot" x="-30" y="-4" width="60" height="4"/>
        if @fate == :mature { <path class="shine" d="M-9-27Q-12-19-8-11"/> }
        if @fate == :overfired { <path class="blisters" d={blisters}/> }
        if finish?.is_cracked == true { <path class="crack" d={crack}/> }
      </g>
      <path d={outline(form)} fill="url(#roundness)"/>
    </g>
  </g>
}

const dip = "M-30-30V0q5 5 9 1t6 3t5-2t6 5t6-4t6 1t7-1t15 0V-30Z"
const blisters = "M-7-12h0M4-18h0M9-9h0M-2-24h0M-11-21h0M11-25h0M1-7h0M5-33h0"
const blotches = "M-10-19l3 2M5-12l4-1M6-25l3 2M-4-31l-3 1M-4-9l2 1M0-41l1 1"
const crack = "M3-60L0-40L5-31L-2-22L3-14L-1-5M-2-22L-9-17"

// A hot pot shows a little darker than the wall behind it.
view Glow(form: Form, celsius: Int) {
  live color = glow.color_at(celsius - 110)

  <g opacity={glow.strength(celsius)}>
    if handle(form) is some(curve) {
      <path d={curve} fill="none" stroke-width="3.8" stroke={@color}/>
    }
    <path d={outline(form)} fill={@color}/>
    <path d={outline(form)} fill="url(#roundness)" opacity="0.55"/>
  </g>
}
