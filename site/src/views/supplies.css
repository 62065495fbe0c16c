.supplies { display: grid; align-content: start; gap: 0.5rem; padding: 0.85rem; border: 1px solid #ff8a4c26; border-radius: 10px; background: #0005; }
.stock { display: flex; align-items: center; justify-content: space-between; font-size: 0.9rem; }
.pieces { display: flex; gap: 4px; }
.sheet, .strip { border: 1px solid transparent; background: #f3b996; transition: background 0.4s; }
.sheet { width: 28px; height: 20px; }
.strip { width: 20px; height: 8px; }
.spent { border: 1px dashed #f3b99666; background: none; }

@media (max-width: 46rem) {
  .supplies { grid-column: 1 / -1; }
}
