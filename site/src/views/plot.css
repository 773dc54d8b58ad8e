.plot { position: relative; height: var(--plot-height, 10rem); margin: 0.7rem 0.9rem 1.2rem 2.4rem; color: var(--muted-foreground); font-size: 0.72rem }
svg { display: block; width: 100%; height: 100% }
svg :global(*) { vector-effect: non-scaling-stroke }
svg :global(polyline) { fill: none; stroke: currentColor; stroke-width: 2; stroke-linejoin: round }

.grid { stroke: var(--rule) }
.gas-off { stroke: var(--muted-foreground); stroke-dasharray: 3 3 }

span { position: absolute; white-space: nowrap }
.level { right: calc(100% + 0.4rem); translate: 0 -50% }
.hour { top: calc(100% + 0.15rem); translate: -50% }
.gas-off-label { bottom: 0.4rem; margin-left: 0.3rem }
