.answer { color: #6b5540; }
.answer.right { color: var(--clear); font-weight: 700; }
