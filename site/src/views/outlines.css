.outlines {
  position: absolute;
  inset: 0;
  display: grid;
  grid-template: repeat(20, minmax(0, 1fr)) / repeat(20, minmax(0, 1fr));
  pointer-events: none;

  /* A dark rim lets a line show on bare paper too. */
  filter: drop-shadow(0 0 0.5px #000) drop-shadow(0 0 0.5px #000);
}

/* The two lines differ in more than color. */
.too-pale { --ink: #5cd3ff; --line: 2px dashed var(--ink); }
.too-dark { --ink: #ffe14d; --line: 2px solid var(--ink); }

.part.left { border-left: var(--line); }
.part.right { border-right: var(--line); }
.part.top { border-top: var(--line); }
.part.bottom { border-bottom: var(--line); }

.name { display: grid; place-content: center; background: var(--ink); color: #120705; font-size: min(0.8rem, 3cqw); line-height: 1; white-space: nowrap; }

.key { display: flex; align-items: center; gap: 0.4em; padding-inline: 0.4em; border-radius: 3px; background: #1c1917; color: var(--ink); letter-spacing: 0; text-transform: none; white-space: nowrap; }
.key::before { content: ""; width: 1.3em; border-top: var(--line); }
