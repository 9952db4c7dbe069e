.commands { --gap: 0.25rem }
.tomb-name { width: 16rem; margin-inline-end: 0.5rem; font: italic 1.05rem var(--font-heading) }

@media (width < 38rem) {
  .commands { --gap: 0.25rem 0; flex: 1; justify-content: space-between }
  .commands :global(button) { padding-inline: 0.4rem }
  .tomb-name { flex: 1 0 100%; margin: 0 }
}
