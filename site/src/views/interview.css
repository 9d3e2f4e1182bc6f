.interview {
  display: grid;
  grid-template: auto 1fr auto / minmax(0, 1fr);
  gap: 1.5rem;
  min-height: calc(100dvh - 8px);
  padding: 1rem 1.5rem 1.5rem;
  transition: background 3s;
  --time: var(--dye-2);
}

/* The light turns to evening as the session winds down. */
.phase-winding_down, .phase-over {
  background: color-mix(in oklab, var(--dye-1) 15%, var(--background));
  --secondary: color-mix(in oklab, var(--dye-1) 32%, var(--background));
  --time: var(--dye-5);
}

header { display: grid; grid-template-columns: 1fr auto 1fr; align-items: center; gap: 0.5rem 1rem; min-height: 2.5rem }
header button { justify-self: end }

.timer { display: flex; align-items: center; gap: 0.6rem; font-variant-numeric: tabular-nums; white-space: nowrap }
.track { flex: 1 1 12rem; width: 12rem; height: 6px; overflow: hidden; border-radius: 3px; background: color-mix(in oklab, var(--foreground) 11%, transparent) }
.track div { height: 100%; background: var(--time); transition: width 1s }

.stage { align-self: center; width: min(100%, 46rem); margin-inline: auto }
.notice { display: flex; flex-wrap: wrap; align-items: center; gap: 0.25rem 0.6rem; margin-bottom: 1.5rem }

.afterthoughts { --gap: 0.5rem 1.25rem; margin-top: 2rem; padding-top: 1rem; border-top: 1px solid var(--border); font-size: 0.9rem }
.closing + .afterthoughts { justify-content: center }

.closing { --gap: 1.25rem; text-align: center }
.closing h1 { font-size: clamp(1.8rem, 4vw, 2.6rem); outline: none }
.closing .row { justify-content: center }

footer { display: flex; flex-wrap: wrap; justify-content: space-between; align-items: end; gap: 1rem 2rem; --stitch-size: 9px }
.tally { color: var(--muted-foreground) }

@media (width < 44rem) {
  .interview { padding-inline: 1rem }
  header { grid-template-columns: 1fr auto }
  .timer { grid-area: 2 / 1 / 3 / 3 }
  .stage { align-self: start }
  footer { --stitch-size: 5px }
}
