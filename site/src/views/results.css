.again { display: grid; gap: 0.5rem }
.again :global(input) { width: 100% }

header h2 { margin: 0.1rem 0 0.5rem; outline: 0; font: 600 1.8rem/1.2 var(--font-heading) }
ul { display: grid; gap: 0.45rem; margin: 0; padding: 0; list-style: none }

.outcome, .under-gauges { display: grid; grid-template-columns: 13.5rem 1fr; align-items: center; gap: 0.3rem 1rem; margin: 0 }
.under-gauges :global(.scale) { grid-column: -2 }
svg { width: 100%; border-radius: 0.5rem; background: linear-gradient(#51443b, #3a302a) }
rect { fill: #d9c3a5 }

.findings { display: grid; grid-template-columns: 1fr auto; align-items: baseline; gap: 0.2rem 0.6rem }
h3 { margin: 0; font: 0.92rem var(--font-sans); overflow-wrap: anywhere }
.findings p { grid-column: 1 / -1; margin: 0; font-size: 0.8rem; line-height: 1.3 }
.account { color: var(--muted-foreground) }

@media (max-width: 60rem) {
  .desk { order: -1 }
  .kiln { width: min(100%, 26rem); margin-inline: auto }
}

@media (max-width: 36rem) {
  ul { gap: 1rem }
  .outcome, .under-gauges, .findings { grid-template-columns: 1fr }
}
