.workroom {
  display: grid;
  grid-template: "wall bench controls" auto "wall line controls" 1fr / minmax(14rem, 1fr) minmax(0, 2.65fr) 18rem;
  gap: 1.25rem 1.75rem;
  align-items: start;

  /* In a short window the easel shrinks, so that its buttons stay in view. */
  max-width: max(64rem, 150dvh + 13rem);
  margin-inline: auto;
}

.wall { grid-area: wall; display: grid; gap: 1.25rem; }
.bench { container-type: inline-size; grid-area: bench; display: grid; gap: 0.75rem; }

/* There's room for the longest advice, so that the easel stays put under the pointer. */
.coach { display: flex; align-items: center; min-height: 2lh; color: #ffdcc4; font-size: 0.98rem; }

.actions { display: grid; grid-template-columns: repeat(4, 1fr); gap: 0.5rem; }
.actions :global(button) { min-height: 2.75rem; }

/* Stet keeps the second half of a double click from a button, but not from what's dragged. */
.arriving :global(:is(.easel, input)) { pointer-events: none; }

@container (width < 35rem) {
  .actions { grid-template-columns: 1fr 1fr; }
}

@media (max-width: 68rem) {
  .workroom { grid-template: "wall wall" auto "bench controls" auto "line controls" 1fr / minmax(0, 1fr) 18rem; }
  .coach { min-height: 3lh; }
  .wall { grid-template-columns: 12rem 1fr 14rem; }
}

@media (max-width: 46rem) {
  .workroom { grid-template: "wall" "bench" "controls" "line" / minmax(0, 1fr); }
  .wall { grid-template-columns: 2fr 3fr; gap: 1rem; }
}
