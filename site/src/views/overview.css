.overview { display: grid; grid-template-columns: 19rem minmax(0, 1fr); gap: 2.5rem; align-items: start }
.overview > .stack { --gap: 1.5rem }
.stats { grid-template-columns: repeat(4, 1fr) }
.stats dd { font-family: var(--font-heading); font-size: 2.2rem }
.next-question small { display: block }

@media (width < 50rem) {
  .overview { grid-template-columns: minmax(0, 1fr) }
  .stats { grid-template-columns: repeat(2, 1fr) }
}
