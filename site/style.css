@import "stet/look";

/* The colors are an Egyptian painter's: lapis, faience, yellow ochre and red ochre. */
@palette { color: #24509e; gray: warm }

:root {
  --font-heading: "Iowan Old Style", "Palatino Linotype", Palatino, Georgia, "Liberation Serif", serif;
  --background: light-dark(#faf6ee, #171513);
  --pinned: light-dark(#24509e, #8db2ff);
  --matched: light-dark(#0e7166, #4cc9b8);
  --ambiguous: light-dark(#8f5c00, #f2bb4b);
  --unmatched: light-dark(#6b6258, #a9b0b6);
  --contradicts: light-dark(#bd2d18, #ff7d66);
  --out-of-place: light-dark(#c0146e, #ff4f9a);
  --missing: light-dark(#8a3fa8, #d9a0f5);
}

h1, h2 { font-family: var(--font-heading) }

/* Whatever shows a status or a verdict takes its color from --tone. */
[data-tone] { --tone: var(--unmatched) }
[data-tone=pinned], [data-tone=partition] { --tone: var(--pinned) }
[data-tone=matched], [data-tone=agreed] { --tone: var(--matched) }
[data-tone=ambiguous], [data-tone=undecided] { --tone: var(--ambiguous) }
[data-tone=contradicts] { --tone: var(--contradicts) }
[data-tone=out_of_place] { --tone: var(--out-of-place) }
[data-tone=missing] { --tone: var(--missing) }

.badge[data-tone] {
  color: var(--tone);
  background: color-mix(in srgb, var(--tone) 13%, transparent);
}

.page {
  display: grid;
  grid-template-columns: minmax(0, 1fr);
  gap: 1rem;
  max-width: 92rem;
  margin-inline: auto;
  padding: 1rem clamp(0.75rem, 2vw, 2rem) 4rem;
}

.page h1 { font-size: 1.75rem }

.workbench { display: grid; grid-template-columns: minmax(0, 1fr) 23rem; gap: 1rem }

.hint { margin: 0; font-size: 0.85rem; color: var(--muted-foreground) }

.side-panel {
  display: grid;
  grid-template-columns: minmax(0, 1fr);
  gap: 0.75rem;
  align-content: start;
  padding: 0.75rem 1rem 1rem;
  border: 1px solid var(--border);
  border-radius: var(--radius);
  background: var(--card);
  font-size: 0.9rem;
  overflow-wrap: anywhere;
}

.side-panel h2 { font-size: 1.3rem }
.side-panel h3 { font-size: 0.9rem }
.side-panel ul { display: grid; gap: 0.5rem; margin: 0; padding: 0; list-style: none }
.side-panel :is(h2, h3, li, p) { margin: 0 }

/* Beside the plans, the panel takes their height and scrolls. */
@media screen and (width >= 62rem) {
  .side-panel { contain: size; overflow-y: auto; min-height: 30rem }
}

/* Below the plans, it stays in sight while a room is selected. */
@media screen and (width < 62rem) {
  .workbench { display: flex; flex-direction: column }

  .side-panel.inspecting {
    position: sticky;
    bottom: 0;
    z-index: 2;
    max-height: 45dvh;
    overflow-y: auto;
    box-shadow: 0 -4px 16px #0004;
  }
}

.slip {
  display: grid;
  gap: 0.35rem;
  padding: 0.55rem 0.75rem;
  border-inline-start: 3px solid var(--tone);
  border-radius: 4px;
  background: color-mix(in srgb, var(--tone) 7%, transparent);
}

.slip .row { --gap: 0.4rem }
.slip .row:has(> :nth-child(16)) { max-height: 8rem; overflow-y: auto }

.only-options { display: grid; gap: 0.35rem; padding-block: 0.5rem; border-block: 1px solid var(--border) }
.only-options button { justify-self: start }

/* Half a line shows that the list goes on. */
.only-options p { max-height: 4.5lh; overflow-y: auto }

.ledger [role=tabpanel] { padding-top: 1rem; min-height: 20rem; align-content: start }
.ledger tr:has([data-tone=contradicts]) { --row-background: color-mix(in srgb, var(--contradicts) 8%, var(--background)) }
.ledger tr:has([data-tone=out_of_place]) { --row-background: color-mix(in srgb, var(--out-of-place) 6%, var(--background)) }
.ledger tr:has([data-tone=missing]) { --row-background: color-mix(in srgb, var(--missing) 6%, var(--background)) }
.ledger td .link { min-width: 1.5rem; justify-content: start; font-weight: 600 }

.two-fields { display: grid; grid-template-columns: repeat(2, minmax(0, 1fr)); gap: 0.75rem }
.field { display: grid; gap: 0.35rem }
