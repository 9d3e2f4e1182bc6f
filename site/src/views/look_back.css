/* Only the list scrolls, so that Done is always in reach. */
.look-back { display: flex; flex-direction: column; gap: 1rem; width: 40rem; max-width: calc(100vw - 2rem) }
ol { --gap: 1.25rem; min-height: 0; margin: 0; padding: 0; overflow-y: auto; list-style: none }
h3 { margin-bottom: 0.35rem; font-family: inherit; overflow-wrap: anywhere }
