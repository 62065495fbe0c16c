.causes { display: grid; grid-template-columns: repeat(auto-fit, minmax(min(15rem, 100%), 1fr)); gap: 0.75rem; margin: 0; padding: 0; list-style: none; }
.causes li { display: grid; grid-template-columns: 1fr auto; align-content: start; gap: 0.3rem; margin: 0; padding: 0.75rem 0.9rem; border-radius: 8px; background: #fff6; }
.causes p { grid-column: 1 / -1; font-size: 0.88rem; }
.causes .blamed { background: #fff; box-shadow: 0 0 0 2px #b5381b; }

.tones { border-radius: 8px; }
.tones :global(:is(th, td)) { padding-inline: 0.6rem; }
.percent { display: inline-block; min-width: 2.4em; }
.swatch { display: inline-block; width: 1.15rem; height: 1.15rem; border: 1px solid #0005; vertical-align: middle; }

/* layout/ring_labels.stet leaves room for a label in type of 3.3cqw, so it mustn't be larger. */
.ring { --diameter: 16px; --ink: var(--safelight); --label: var(--safelight); color: #210b03; font-size: min(0.68rem, 3.3cqw); }

@media (max-width: 30rem) {
  .tones :global(:is(th, td)) { padding-inline: 0.3rem; font-size: 0.78rem; white-space: normal; }
  .tones :global(td:has(span)) { white-space: nowrap; }
  .ring { font-size: min(0.55rem, 3.3cqw); }
}
