section { --plot-height: 11.5rem }
header { display: flex; flex-wrap: wrap; align-items: baseline; gap: 0 1rem }
h2 { flex: 1; white-space: nowrap }

.trace { color: var(--ember) }
.spell { color: #a8734d }
.look { color: #f6e7cd }
rect.spell { fill: currentColor; opacity: 0.22 }
path.look { stroke: currentColor; stroke-width: 6; stroke-linecap: round }
