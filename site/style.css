@import "stet/look";

@palette { color: #f08a2c; gray: warm }

/* The page is always dark, as a kiln shed is kept so that the color of the heat can be seen. */
:root {
  --font-heading: "Iowan Old Style", "Palatino Linotype", Palatino, Georgia, "Liberation Serif", serif;
  --font-figures: ui-monospace, "SF Mono", Menlo, Consolas, "Liberation Mono", monospace;
  --ember: #ffb454;
  --underfired: #8fbcf0;
  --mature: #8fd3a5;
  --overfired: #ff8a75;
  --off-color: #f4e6a1;
  --panel: #211a16;
  --rule: #3a2f28;
}

html, body { background: #15100d }

.page { max-width: 86rem; margin-inline: auto; padding: 0 1.25rem 1.25rem; background: none }

.masthead { display: flex; flex-wrap: wrap; align-items: center; gap: 0.5rem 1rem; min-height: 4rem }
.masthead h1 { display: flex; align-items: center; gap: 0.5rem; margin: 0 auto 0 0; font-size: 1.45rem }
.masthead h1 svg { color: var(--ember) }

/* Every screen has the kiln on the left, and its own panels beside it. */
.screen { display: grid; grid-template-columns: minmax(19rem, 28.5rem) minmax(36rem, 1fr); gap: 1.25rem; align-items: start }

.desk { display: grid; gap: 0.75rem }
.panel { padding: 0.8rem 1rem; border: 1px solid var(--rule); border-radius: 0.75rem; background: var(--panel) }

/* A glaze's name may be one long word. */
dialog p { overflow-wrap: anywhere }

.underfired { color: var(--underfired) }
.mature { color: var(--mature) }
.overfired { color: var(--overfired) }
.off-color { color: var(--off-color) }
.cracked { color: var(--overfired) }

/* A chart's key. */
.key { font-size: 0.74rem; white-space: nowrap }
.key::before { content: ""; display: inline-block; width: 0.55rem; height: 0.55rem; margin-inline-end: 0.35rem; border-radius: 50%; background: currentColor }

.eyebrow { margin: 0; color: var(--muted-foreground); font: 600 0.72rem var(--font-sans); letter-spacing: 0.08em; text-transform: uppercase }

/* This leaves room for the clock, which moves to the foot of a small window. */
@media (max-width: 70rem) {
  html { --clock-room: 7rem; scroll-padding-bottom: var(--clock-room) }
  .page { padding: 0 0.75rem var(--clock-room) }
}

/* On a phone, it can take three rows. */
@media (max-width: 36rem) {
  html { --clock-room: 9.5rem }
}

@media (max-width: 60rem) {
  .masthead h1 { font-size: 1.25rem }
  .screen { grid-template-columns: minmax(0, 1fr); gap: 0.75rem }
}
