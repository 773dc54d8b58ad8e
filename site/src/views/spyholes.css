.spyholes { display: grid; grid-template-columns: repeat(auto-fit, minmax(13rem, 1fr)); gap: 0.75rem }
.peephole { display: grid; gap: 0.35rem; align-content: space-between; padding: 0.55rem 0.7rem }
header { display: flex; align-items: center; justify-content: space-between }
p { min-height: 1.2em; margin: 0; color: var(--muted-foreground); font-size: 0.76rem; line-height: 1.2 }

svg, .plug { width: 100%; aspect-ratio: 240 / 66; border-radius: 0.5rem; background: #120d0b }
.plug { display: grid; place-content: center; text-align: center; background: #2e241e; color: var(--muted-foreground); font-size: 0.82rem }
.plug small { font-size: 0.72rem }

.flare { opacity: 0.22; animation: flare 4s ease-in }
.cone { fill: #f6e7cd; stroke: #3b1606; stroke-width: 0.7; stroke-linejoin: round }
.pat { fill: #8a6a50 }
text { fill: #f6e7cd; font-size: 10px; text-anchor: middle }

@keyframes flare { from, 30% { opacity: 1 } }
