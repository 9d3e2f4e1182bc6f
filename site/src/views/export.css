.export { display: grid; grid-template-columns: minmax(0, 1fr) 21rem; gap: 2.5rem; align-items: start }
.formats li { align-items: center; gap: 1rem; padding-block: 1rem }
.formats li > div { flex: 1 }
.formats p { white-space: normal }
.warning { grid-column: 1 / -1; overflow-wrap: anywhere }
.left-out, .withheld, .mentions ul { margin: 0; padding-inline-start: 1.2rem }
.withheld { max-height: 16rem; overflow-y: auto; overflow-wrap: anywhere }

@media (width < 50rem) {
  .export { grid-template-columns: minmax(0, 1fr) }
}
