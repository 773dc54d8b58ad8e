.past { display: grid; gap: 0.5rem }
svg { display: block; height: 2.1rem; border-radius: 0.3rem; background: #463b34 }
