.home { display: grid; gap: 3.5rem; max-width: 68rem; margin-inline: auto; padding: clamp(2rem, 9vh, 6rem) 1.25rem 4rem }

.hero { display: grid; grid-template-columns: 1.15fr 1fr; gap: 3.5rem; align-items: center }
.hero .stack { --gap: 1.25rem }
h1 { font-size: clamp(2rem, 4.4vw, 3.1rem); line-height: 1.1; text-wrap: balance }
.lead { font-size: 1.1rem; line-height: 1.55; color: var(--muted-foreground) }

.specimen {
  display: grid;
  gap: 1.25rem;
  padding: 2.25rem 2rem;
  border: 1px solid var(--border);
  border-radius: 14px;
  background: var(--card);
  rotate: 1.5deg;
  box-shadow: 0 10px 0 -4px var(--dye-1), 0 20px 0 -8px var(--dye-2), 0 30px 40px -12px #0004;
}

.specimen-question { font: 1.6rem/1.3 var(--font-heading) }
.specimen-answer { padding-bottom: 0.4rem; border-bottom: 2px solid var(--primary); font-size: 1.9rem }

.shelf { display: grid; grid-template-columns: repeat(auto-fill, minmax(min(100%, 20rem), 1fr)); gap: 1rem; margin: 0; padding: 0; list-style: none }
.shelf li { position: relative; align-content: start; margin: 0 }
.shelf li:hover { border-color: var(--primary) }
.shelf a { color: inherit; text-decoration: none; overflow-wrap: anywhere }
.shelf a::after { content: ""; position: absolute; inset: 0; z-index: 1 }

.promises { display: grid; grid-template-columns: repeat(auto-fit, minmax(13rem, 1fr)); gap: 2rem; padding-top: 2rem; border-top: 1px solid var(--border) }
.promises h2 { display: flex; align-items: center; gap: 0.5rem; margin-bottom: 0.4rem; font-size: 1.1rem }
.promises :global(svg) { color: var(--primary-text) }

@media (width < 50rem) {
  .hero { grid-template-columns: 1fr; gap: 2.5rem }
}
