figure { margin: 0 }
figcaption { margin-top: 0.5rem; color: var(--muted-foreground); font: italic 1rem var(--font-heading); text-align: center }

.desk { gap: 1rem; padding-top: 1.2rem }
h2 { margin: 0 0 0.5rem; font: 600 2.1rem/1.15 var(--font-heading) }
header p { max-width: 44rem; margin: 0; color: var(--muted-foreground); font-size: 1.05rem }

.kilns { display: grid; grid-template-columns: repeat(4, 1fr); gap: 0.75rem }
.kilns label { display: flex; align-items: start; gap: 0.6rem; cursor: pointer }
.kilns label:has(:checked) { border-color: var(--primary); background: #2e2015 }
.kilns input { flex: none; margin-top: 0.15rem }
.kilns small { display: block; margin-top: 0.15rem; color: var(--muted-foreground); font-weight: 400 }
.kilns .figures { color: var(--foreground) }

.stacking { display: grid; grid-template-columns: 4rem 18rem 5.2rem 1fr; align-items: center; gap: 0.3rem 0.8rem; margin-top: 0.45rem }
.range { grid-column: -2 }
.flame { color: var(--muted-foreground); font-size: 0.85rem }
.clash { margin: 0.4rem 0 0; color: var(--off-color) }
.overlap { margin: 0.2rem 0 0; color: var(--muted-foreground) }

@media (max-width: 78rem) {
  .kilns { grid-template-columns: 1fr 1fr }
  .stacking { grid-template-columns: 4rem minmax(0, 1fr) 5.2rem }
  .range { grid-column: 2 / -1 }
}

@media (max-width: 60rem) {
  .desk { padding-top: 0 }
  figure { width: min(100%, 19rem); margin-inline: auto }
}

@media (max-width: 36rem) {
  h2 { font-size: 1.6rem }
  .kilns { grid-template-columns: 1fr }
  .stacking { grid-template-columns: 1fr auto }
  .stacking select { grid-row: 2; grid-column: 1 / -1 }
  .range { grid-column: 1 / -1 }
}
