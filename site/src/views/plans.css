.plans { display: grid; grid-template-columns: repeat(2, minmax(0, 1fr)); gap: 0.6rem 1rem; align-content: start }

@media (width < 38rem) {
  .plans { grid-template-columns: minmax(0, 1fr) }
}

/* The notes are always ink on paper and the scan is always dark, whatever the page's scheme. */
.plan { margin: 0; overflow: hidden; border-radius: var(--radius); color: var(--ink); box-shadow: 0 1px 4px #0003 }

.plan.notes {
  color-scheme: light;
  --ink: #43301c;
  --ground: #f1e4c6;
  background: repeating-linear-gradient(transparent 0 23px, #8a6a3a1c 23px 24px), radial-gradient(#f7edd6 40%, #e8d5ac);
}

.plan.scan {
  color-scheme: dark;
  --ink: #e6f1f5;
  --ground: #13222e;
  background: radial-gradient(#ffffff1f 1px, transparent 1.2px) 0 0 / 16px 16px, var(--ground);
}

figcaption { display: flex; flex-wrap: wrap; align-items: baseline; gap: 0 0.6rem; padding: 0.6rem 1rem 0 }
figcaption h2 { color: inherit; font-size: 1.15rem }
figcaption button { margin-inline: auto -0.5rem; align-self: center; color: inherit }
figcaption span { font-size: 0.78rem; opacity: 0.8 }

/* The padding keeps the rooms clear of the zoom buttons. */
svg { display: block; box-sizing: content-box; width: 100%; padding-bottom: 1.75rem }
text { fill: var(--ink) }
.notes text { font-family: var(--font-heading); font-style: italic }
.blank { text-anchor: middle; opacity: 0.7 }

.room { cursor: pointer; outline: none; --strength: 26% }
.room text { text-anchor: middle; dominant-baseline: central; font-weight: 600 }

.room rect {
  fill: color-mix(in srgb, var(--tone) var(--strength), var(--ground));
  stroke: var(--tone);
  stroke-width: var(--line);
}

.room[data-tone=pinned] rect { stroke-width: calc(2 * var(--line)) }
.room[data-tone=ambiguous] rect { stroke-dasharray: calc(4 * var(--line)) calc(2 * var(--line)); fill: color-mix(in srgb, #f5b000 calc(var(--strength) + 10%), var(--ground)) }
.room[data-tone=unmatched] { --strength: 5% }
.room[data-tone=unmatched] rect { stroke-dasharray: 1.5 2.5 }
.room:hover { --strength: 42% }
.room:is([aria-pressed=true], .counterpart) rect { stroke: var(--ink); stroke-width: calc(2 * var(--line)); filter: drop-shadow(0 0 6px var(--tone)) }
.room[aria-pressed=true] rect { stroke-dasharray: none }
.room:focus-visible { outline: 2px solid var(--ink); outline-offset: 3px }

.room .alias { font-size: 9px; fill: color-mix(in srgb, var(--tone) 60%, var(--ink)) }
.room, .doorway { transition: opacity 0.6s, filter 0.6s }
.plan svg .waiting { opacity: 0.25; filter: grayscale(1) }
.waiting .alias, .scan .waiting .find { visibility: hidden }

.find { fill: var(--ink) }
[data-tone=ambiguous] .find { fill: none; stroke: var(--ink); stroke-width: 0.9 }

.doorway { stroke: var(--tone); pointer-events: none }
.doorway:is([data-tone=agreed], [data-tone=undecided]) { opacity: 0.55 }
.doorway.long[data-tone=missing] { stroke-dasharray: 5 3 }
.doorway[data-tone=out_of_place] { stroke-dasharray: 1.6 0.8 }
.doorway:is([data-tone=contradicts], [data-tone=out_of_place]) { filter: drop-shadow(0 0 3px var(--tone)) }

.scale-bar path { fill: none; stroke: var(--ink) }
.scale-bar text { font-size: 12px }
.north { fill: var(--ink); font-size: 13px; text-anchor: middle; pointer-events: none }
.north text { dominant-baseline: central }

.legend { flex: 1 1 18rem; display: flex; flex-wrap: wrap; gap: 0.2rem 1rem; margin: 0; padding: 0; font-size: 0.78rem; color: var(--muted-foreground) }
.legend li { display: flex; align-items: center; gap: 0.35rem; margin: 0 }
.legend li::before { content: "" }
.room-key::before { width: 0.8rem; height: 0.8rem; border: 1.5px solid var(--tone); background: color-mix(in srgb, var(--tone) 26%, transparent) }
.room-key[data-tone=pinned]::before { border-width: 3px }
.room-key[data-tone=ambiguous]::before { border-style: dashed }
.room-key[data-tone=unmatched]::before { border-style: dotted; background: none }
.door-key::before { width: 1.1rem; border-top: 4px solid var(--tone) }
.door-key[data-tone=out_of_place]::before { border-top-style: dotted }
.door-key[data-tone=undecided]::before { opacity: 0.55 }
.find-key::before { width: 5px; height: 5px; border-radius: 50%; background: currentColor }
