.hindsight { display: grid; grid-template-columns: repeat(auto-fit, minmax(17rem, 1fr)); gap: 0.75rem; --plot-height: 10.5rem }
header { display: flex; flex-wrap: wrap; align-items: baseline; gap: 0 0.7rem }
h2 { flex: 1; white-space: nowrap }
p { margin: 1.6rem 0 0; color: var(--muted-foreground); font-size: 0.8rem; line-height: 1.3 }

.top { color: #ff8a5c }
.upper { color: #ffcf70 }
.lower { color: #86d6c2 }
.bottom { color: #8fb0f5 }
.measured { color: #f6e7cd }
polyline.measured { stroke-dasharray: 2 3 }
