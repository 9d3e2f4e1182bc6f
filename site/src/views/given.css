.given { display: grid; gap: 0.35rem; padding: 0.75rem 1rem; border-radius: var(--radius); background: var(--muted) }
.given .form { font-size: 1.5rem }
.given mark { padding: 0; font-weight: 700; color: var(--primary-text); background: none }
.given :global(.row) { --gap: 1.25rem; margin-top: 0.25rem }
.slip :is(.form, mark) { text-decoration: line-through; color: var(--muted-foreground) }
