header { display: flex; align-items: center; justify-content: space-between }
h2 { margin: 0; font: 600 1.5rem var(--font-heading) }
ol { display: grid; gap: 0.6rem; margin: 1rem 0; padding-inline-start: 1.2rem }
li strong { color: var(--ember) }
