.intro { max-width: 44rem; margin: 0 0 1rem }
.use { position: relative; display: block; min-width: 7rem; height: 0.7rem; margin: 0.7rem 1.5rem 0.7rem 0 }
.bar { position: absolute; inset-block: 0; border-radius: 2px; background: var(--grouping) }
.over .bar { background: var(--over) }
.tick { position: absolute; inset-block: -0.3rem; width: 2px; background: var(--foreground) }
.attention { display: grid; gap: 0.2rem }
.attention > span { display: flex; flex-wrap: wrap; align-items: center; gap: 0 0.6rem }
