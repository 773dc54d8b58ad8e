.thermometer { display: grid; line-height: 1.2 }
.reading { font: 600 2.1rem/1.1 var(--font-figures); word-spacing: -0.4em; color: var(--ember); white-space: nowrap }
.rate { color: var(--muted-foreground); font-size: 0.85rem }

.valves { display: grid; gap: 0.1rem; margin: 0; padding: 0; border: 0 }
.valve, .atmosphere { display: grid; grid-template-columns: 4.8rem 1fr 2.6rem; align-items: center; gap: 0.2rem 0.5rem }
.valve :global(input) { width: 100%; height: 1.75rem; min-height: 0; margin: 0 }
.opening { text-align: end; font-family: var(--font-figures) }

.atmosphere { margin-top: 0.3rem }
.atmosphere p { grid-column: 1 / -1; margin: 0; color: var(--muted-foreground); font-size: 0.82rem }

/* The scale runs from half the air that the gas needs to one and a half times. */
.mixture {
  position: relative;
  height: 0.4rem;
  border-radius: 1rem;
  background: linear-gradient(90deg, #8a4535 20%, #b9813a 0 45%, #6f8fc9 0 70%, #5b5490 0);
}

.needle { position: absolute; top: -0.3rem; width: 3px; height: 1rem; border-radius: 2px; background: #fff; translate: -50% }

.neutral strong { color: #9fc0ff }
.oxidizing strong { color: #a99dff }
.reducing strong { color: var(--ember) }
.smoky strong { color: var(--overfired) }

.tally { margin-top: 0.5rem; padding-top: 0.5rem; border-top: 1px solid var(--rule) }
.tally header { display: flex; align-items: baseline; justify-content: space-between; gap: 0.5rem }
.minutes { font-family: var(--font-figures); white-space: nowrap }
.tally p { margin: 0.2rem 0 0; color: var(--muted-foreground); font-size: 0.82rem }

.timekeeper { display: flex; flex-wrap: wrap; align-items: center; gap: 0.5rem }
.elapsed { min-width: 5ch; margin-inline-end: 0.3rem; text-align: end; font: 600 1.4rem var(--font-figures) }
.run { min-width: 6rem }
.segmented button { text-transform: capitalize }
.auto-pause { margin-inline-start: 0.3rem; font-size: 0.85rem; font-weight: 400 }

/* On a small screen the page scrolls, so the clock stays under the thumb. It never grows past the
   room that the page leaves for it, so under very large text it scrolls instead. */
@media (max-width: 70rem) {
  .timekeeper { position: fixed; inset: auto 0 0; z-index: 1; max-height: var(--clock-room); overflow-y: auto; justify-content: center; gap: 0.4rem; padding: 0.5rem; border-top: 1px solid var(--rule); background: var(--panel) }
  .reading { font-size: 1.7rem }
}
