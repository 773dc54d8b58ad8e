.kiln { display: grid; gap: 0.75rem }

/* In a short window the drawing shrinks, to leave 22rem for the clock, the valves and the tally.
   It's 470 wide for every 535 high. */
.picture {
  --widest: max(14rem, (100dvh - 22rem) * 470 / 535);
  position: relative;
  padding-inline-start: max(0rem, 100% - var(--widest));
}

.dial { position: absolute; inset: 0 auto auto 0 }

.evidence { display: grid; grid-template-columns: minmax(0, 1fr) 15.5rem; gap: 0.75rem }

@media (max-width: 74rem) {
  .evidence { grid-template-columns: minmax(0, 1fr) }
}

@media (max-width: 60rem) {
  .picture { padding-inline-start: max(8.5rem, 100% - 20rem) }
  .dial { top: 35% }
}
