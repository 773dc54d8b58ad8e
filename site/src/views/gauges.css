.estimates { display: grid; gap: 0.3rem; grid-template-rows: auto 1fr auto; padding-bottom: 0.4rem }
header { display: flex; flex-wrap: wrap; align-items: baseline; justify-content: space-between; gap: 0 1rem }
.legend { color: var(--muted-foreground); font-size: 0.74rem }

ul { display: grid; gap: 0.45rem; margin: 0; padding: 0; list-style: none }
.shelf { display: grid; grid-template-columns: 1fr auto 8.2rem; align-content: end; align-items: baseline; gap: 0.25rem 0.6rem; margin: 0; font-size: 0.88rem }
.name { overflow-wrap: anywhere }
.progress { color: var(--muted-foreground); font-variant-numeric: tabular-nums }
.timing { text-align: end; font-variant-numeric: tabular-nums }

.gauge { position: relative; grid-column: 1 / -1; height: 0.95rem; border-radius: 0.25rem; background: #120d0b }
.gauge div { position: absolute; inset: 0.22rem auto 0.22rem 0; border-radius: 0.15rem }
.done { background: linear-gradient(90deg, #7a1d0a, #e5560c 45%, #ffc24d) }
.cooling { background: repeating-linear-gradient(120deg, #ffc24d 0 2px, transparent 0 5px) }
.gauge .wanted { inset-block: 0; border: 1.5px solid var(--mature); background: #8fd3a51c }

.scale { position: relative; height: 1.2rem; color: var(--muted-foreground); font-size: 0.74rem }
.mark { position: absolute; translate: -50% }

@media (max-width: 32rem) {
  .shelf { grid-template-columns: 1fr auto }
  .progress { grid-row: 2; grid-column: 1 / -1 }
}
