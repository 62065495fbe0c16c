.supplies { display: grid; align-content: start; gap: 0.5rem; padding: 0.85rem; border: 1px solid #ff8a4c26; border-radius: 10px; background: #0005; }
.stock { display: flex; align-items: center; justify-content: space-between; font-size: 0.9rem; }
.pieces { display: flex; gap: 4px; }
.sheet, .strip { border: 1px solid transparent; background: #f3b996; transition: background 0.4s; }
.sheet { width: 28px; height: 20px; }
.strip { width: 20px; height: 8px; }
.spent { border: 1px dashed #f3b99666; background: none; }

@media (max-width: 46rem) {
  /* The button shares the heading's row, so the bench below doesn't jump when it appears. */
  .supplies { grid-column: 1 / -1; grid-template: 2rem / 1fr auto; align-items: center; padding-top: 0.4rem; }
  .supplies :global(button) { grid-area: 1 / 2; }
  .stock { grid-column: 1 / -1; }
}
