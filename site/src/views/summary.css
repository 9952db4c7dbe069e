.summary { display: grid; grid-template-columns: repeat(auto-fit, minmax(9.5rem, 1fr)); gap: 0.75rem 1rem; margin: 0 }
.summary > div { display: block; padding-inline-start: 0.75rem; border-inline-start: 2px solid light-dark(#d9c59a, #5a4c30) }
dt, dd { margin: 0; font-size: 0.8rem; color: var(--muted-foreground) }
.figure { font: 600 1.6rem / 1.2 var(--font-heading); font-variant-numeric: lining-nums; color: var(--foreground) }
