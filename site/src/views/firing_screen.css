.kiln { display: grid; gap: 0.75rem }
.picture { position: relative }
.dial { position: absolute; inset: 0 auto auto 0 }

.evidence { display: grid; grid-template-columns: minmax(0, 1fr) 15.5rem; gap: 0.75rem }

@media (max-width: 74rem) {
  .evidence { grid-template-columns: minmax(0, 1fr) }
}

@media (max-width: 60rem) {
  .picture { padding-inline-start: max(8.5rem, 100% - 20rem) }
  .dial { top: 35% }
}
