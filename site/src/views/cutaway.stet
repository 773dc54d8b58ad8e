// The kiln in cross-section. Its glow is the console's estimate, so it gives no secrets away.
import ../rules/burners { Burners }
import ../rules/glazes { Load }
import ../rules/shelves { Shelf, Spyhole }
import ../rules/unloading { Finish }
import ./glow
import ./pots

const shell = "M30 452V150Q30 50 190 50T350 150V452Z"
const chamber = "M58 428V152Q58 78 190 78T322 152V428Z"
const flue = "M150 418V446H408V14H388V432H170V418Z"

fn shelf_y(shelf: Shelf) -> Int { 178 + 76 * Int(shelf) }

// `degrees` and `finishes` are for each shelf, from the top down.
pub view Cutaway(
  load: Load,
  burners: Burners,
  degrees: [Int] = [20, 20, 20, 20],
  finishes: [Finish] = [],
) {
  <svg viewBox="0 -50 470 535" role="img" aria-label="The kiln, in cross-section">
    <Masonry degrees={degrees}/>
    if burners.gas > 0 { <Fire burners={burners}/> }
    for shelf in Shelf.all {
      <g transform="translate(190 {shelf_y(shelf)})">
        <pots.Row
          shelf={shelf}
          glaze={load[Int(shelf)]}
          finish={finishes.get(Int(shelf))}
          celsius={degrees[Int(shelf)]}
        />
        <rect class="shelf" x="-100" width="200" height="7" rx="1"/>
        <path class="props" d="M-97 7v{if shelf == :bottom { 15 } else { 69 }}m194 0V7"/>
      </g>
    }
    <Fittings burners={burners}/>
  </svg>
}

view Masonry(degrees: [Int]) {
  live exhaust = glow.color_at(degrees[3] - 200)

  <defs>
    <pattern id="bricks" width="40" height="28" patternUnits="userSpaceOnUse">
      <rect width="40" height="28" fill="#3a2a21"/>
      <path d="M1 1h38v12h-38z" fill="#7a5640"/>
      <path d="M-19 15h38v12h-38zM21 15h38v12h-38z" fill="#6b4936"/>
    </pattern>
    <linearGradient id="inside" x2="0" y2="1">
      for i, celsius in degrees key i {
        <stop offset="{20 + 22 * i}%" stop-color={glow.color_at(celsius)}/>
      }
    </linearGradient>
    <radialGradient id="halo">
      <stop offset="0.45" stop-color="#ff7a1a" stop-opacity="0.4"/>
      <stop offset="1" stop-color="#ff7a1a" stop-opacity="0"/>
    </radialGradient>
  </defs>
  <ellipse
    cx="190"
    cy="250"
    rx="250"
    ry="285"
    fill="url(#halo)"
    opacity={glow.strength(degrees[1] - 250)}
  />
  <path class="brickwork" d="M350 452V420H370V14H426V452Z"/>
  <path class="brickwork" d={shell}/>
  <path d={flue} fill={@exhaust}/>
  <path class="chamber" d={chamber} fill="url(#inside)"/>
  <path class="steel" d="M26 452V140M354 420V140M366 16h64M10 454H450"/>
}

// Flames grow with the gas, and stretch and yellow when they're short of air.
view Fire(burners: Burners) {
  live atmosphere = burners.atmosphere()
  live length = F64(burners.gas + 25) / (if @atmosphere.is_reduction() { 42.0 } else { 75.0 })

  <g class="fire {@atmosphere.name}">
    for x in [74, 306] {
      <g transform="translate({x} 428) scale(1 {@length})">
        <path class="flame" d="M-6 0C-20-30-6-62 0-100C6-62 20-30 6 0Z"/>
        <path class="flame core" d="M-4 0C-10-14-3-30 0-48C3-30 10-14 4 0Z"/>
      </g>
    }
    if @atmosphere.is_reduction() {
      for spyhole in Spyhole.all {
        <g transform="translate(20 {shelf_y(spyhole.shelf) - 22}) rotate(-35) scale(0.5 0.36)">
          <path class="flame" d="M-6 0C-20-30-6-62 0-100C6-62 20-30 6 0Z"/>
        </g>
      }
    }
    <g transform="translate(398 12)">
      for _ in 0..3 { <circle class="smoke" r="11"/> }
    </g>
  </g>
}

view Fittings(burners: Burners) {
  <path class="pipe" d="M0 474H306V450M74 474V450"/>
  <path class="nozzle" d="M74 452V428M306 452V428"/>
  <text x="190" y="469" text-anchor="middle">"burners"</text>
  for spyhole in Spyhole.all {
    <path
      class="spyhole"
      transform="translate(0 {shelf_y(spyhole.shelf) - 22})"
      d="M18-8L58-5V5L18 8Z"
    />
  }
  <path class="probe" d="M362 272H296"/>
  <circle class="probe-head" cx="360" cy="272" r="6"/>
  <g class="damper" transform="translate({F64(burners.damper) / 5.0} 0)">
    <path d="M388 330h52"/>
    <circle cx="443" cy="330" r="4"/>
  </g>
  <text x="468" y="318" text-anchor="end">"damper"</text>
}
