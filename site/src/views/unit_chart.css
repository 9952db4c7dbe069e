.unit { display: flex; flex-wrap: wrap; align-items: start; gap: 1.5rem 4rem; font-size: 0.9rem }

.dots { flex: 3 1 22rem; margin: 0; padding: 0 }
.dots li { display: grid; grid-template-columns: 7rem 1fr 4.5rem; gap: 0.75rem; align-items: center; margin: 0 }
.axis b { grid-column: 2; text-align: center }

.track {
  position: relative;
  height: 2rem;
  background:
    linear-gradient(var(--foreground) 0 0) center / 1.5px 100% no-repeat,
    linear-gradient(var(--border) 0 0) center / 100% 1px no-repeat;
}

.dot { position: absolute; top: 50%; width: 0.8rem; height: 0.8rem; translate: -50% -50%; border-radius: 50%; background: var(--tone) }

dl { display: block; flex: 1 1 12rem; margin: 0; color: var(--muted-foreground) }
dl > div { display: flex; justify-content: space-between; padding: 0.1rem 0.5rem; border-radius: 4px }
dt, dd { margin: 0; color: inherit; font: inherit }
.nearest { font-weight: 600; color: var(--matched); background: color-mix(in srgb, var(--matched) 13%, transparent) }
