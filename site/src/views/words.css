.words { display: flex; flex-wrap: wrap; gap: 0.4rem; min-width: 0 }

.word {
  display: flex;
  align-items: center;
  gap: 0.45rem;
  max-width: 100%;
  min-height: 2.6rem;
  padding: 0.2rem 0.75rem;
  border: 1px solid var(--input);
  border-radius: var(--radius);
  font: italic 1.15rem var(--font-heading);
  cursor: pointer;
}

.word input { flex: none; margin: 0 }
.word span { min-width: 0; overflow-wrap: anywhere }
.word:has(:checked) { border-color: var(--primary); background: color-mix(in oklab, var(--primary) 14%, transparent) }
