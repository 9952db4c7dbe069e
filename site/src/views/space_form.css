.places { display: grid; grid-template-columns: minmax(0, 1fr) 9.5rem 5.5rem; gap: 0.35rem 0.5rem; align-items: center; align-content: start }
.places span { grid-column: 1; overflow-wrap: anywhere }
