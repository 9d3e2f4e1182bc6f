.tables { --gap: 1.5rem }
section { --gap: 0.75rem; border-top: 4px solid var(--dye) }
h2 { font-size: 1.6rem; overflow-wrap: anywhere }

.tables :global(.paradigm table) { width: 100%; min-width: calc(var(--columns) * 11rem); table-layout: fixed }
header { --gap: 0.5rem 1.25rem }
.gloss { font-size: 0.8rem; font-weight: 600; letter-spacing: 0.03em }
.entry { display: flex; flex-wrap: wrap; align-items: center; gap: 0.1rem 0.6rem; width: 100%; min-height: 1.8rem; padding-block: 0.2rem; justify-content: start; text-align: start }
.entry:hover .form { color: var(--primary-text) }
.form { font-weight: 600 }
.shared { font-weight: 400; color: var(--muted-foreground) }
.form + .form::before { content: "~"; margin-inline-end: 0.6rem; font-weight: 400; color: var(--muted-foreground) }

@media (width < 44rem) {
  .tables :global(.paradigm table) { min-width: 0; table-layout: auto }
  .entry { min-width: 7.5rem }
  h2 { flex-basis: 100% }
  header .end { margin-inline: 0 auto }
}
