.shut-off { flex: none }

.question, #what-to-expect { display: grid; grid-template-columns: minmax(0, 1fr); gap: 0.6rem }
h2, p, ul { margin: 0 }
h3.eyebrow { margin-top: 0.4rem }
ul { padding: 0; border-top: 1px solid var(--rule); list-style: none }
li { display: grid; grid-template-columns: 3.4rem minmax(0, 1fr) auto; gap: 0 0.6rem; padding-block: 0.35rem; border-bottom: 1px solid var(--rule) }
.stacked { display: contents }
.glaze { overflow-wrap: anywhere }

.count { font: 600 1.25rem/1.2 var(--font-heading) }
.caveat { font-size: 0.82rem }
footer { display: flex; flex-wrap: wrap; justify-content: end; gap: 0.5rem; margin-top: 0.4rem }

/* On a phone, a glaze's name has a line to itself. */
@media (max-width: 36rem) {
  li { grid-template-columns: minmax(0, 1fr) auto; line-height: 1.25 }
  .glaze { grid-area: 2 / 1 / auto / -1 }
}
