.question { display: grid; gap: 1rem; max-width: none; animation: arrive 0.35s ease-out }

/* Two lines are kept for the question, so that the field stays where it is from one to the next. */
h1 { min-height: 2.5em; font-size: clamp(1.5rem, 3.6vw, 2.4rem); font-weight: 400; line-height: 1.25; overflow-wrap: anywhere }

#answer {
  height: auto;
  padding: 0.3rem 0;
  border: 0;
  border-bottom: 2px solid var(--input);
  border-radius: 0;
  outline: none;
  background: none;
  box-shadow: none;
  font-size: clamp(1.7rem, 4vw, 2.6rem);
}

#answer:focus { border-color: var(--primary) }
#answer::placeholder { opacity: 0.6 }

/* A row is kept for the words, so that the first letter typed moves nothing. */
.question :global(.words) { min-height: 2.6rem }

.aids { --gap: 0.35rem }
.letter { min-width: 2.3rem; padding-inline: 0.4rem; font: 1.2rem var(--font-heading) }
.marks { --gap: 0.75rem 1.25rem; align-items: center; margin-block: 0.5rem }
#why-locked { max-width: 17rem }
.note { flex: 1 1 12rem; width: auto }

@keyframes arrive { from { opacity: 0; translate: 0 6px } }

@media (prefers-reduced-motion: reduce) {
  .question { animation: none }
}
