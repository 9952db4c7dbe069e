.pair { grid-template-columns: minmax(0, 1fr) auto }
.pair > * { grid-column: 1 }
.pair > svg { grid-area: 1 / 2 / 4; align-self: center; width: 4.5rem }
.scanned { fill: color-mix(in srgb, var(--tone) 35%, transparent) }
.noted { fill: none; stroke: var(--foreground); stroke-dasharray: 3 2 }
