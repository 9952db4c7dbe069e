.by-hand { display: grid; grid-template-columns: minmax(0, 1fr) auto; gap: 0.5rem; align-items: center }
ul:empty { display: none }
ul:is(.finds, .exits) { gap: 0.2rem; margin-top: -0.4rem }
.exits li { display: flex; justify-content: space-between; gap: 0.5rem }
.finds b { display: inline-block; min-width: 1.2rem; color: var(--muted-foreground) }
