.answer { color: var(--muted-ink); }
.answer.right { color: var(--clear); font-weight: 700; }
