.replay { grid-column: 1 / -1; display: flex; flex-wrap: wrap; align-items: center; gap: 0.4rem 1rem }
button { min-width: 9.5rem }
p { margin: 0; font: 600 1.1rem var(--font-heading) }
