fieldset { display: grid; gap: 0.5rem; min-width: 0; margin: 0; padding: 0; border: 0; }
legend { margin-bottom: 0.5rem; padding: 0; }
small, label:has(> :global([aria-disabled="true"])) { color: var(--muted-foreground); }

.controls {
  grid-area: controls;
  gap: 1.25rem;
  padding: 1rem;
  border: 1px solid #ff8a4c26;
  border-radius: 10px;
  background: #0006;
}

.timer { display: flex; align-items: center; gap: 0.5rem; }

.digits {
  flex: 1;
  border-radius: 6px;
  background: #0a0302;
  color: #ff5a36;
  font: 2.3rem/1.4 var(--font-digits);
  text-align: center;
  text-shadow: 0 0 14px #ff3d12b0;
}

.digits small { color: inherit; font-size: 1rem; }
.choices { display: grid; grid-auto-columns: 1fr; grid-auto-flow: column; gap: 3px; }
.choices button { flex-direction: column; gap: 0.2rem; height: auto; min-width: 0; padding: 0.4rem 0; font-size: 0.82rem; }
.choices button[aria-pressed="true"] { background: #6b2d12; box-shadow: inset 0 0 0 2px var(--safelight); }
.choices svg, .gel { width: 22px; height: 22px; }
.gel { border-radius: 3px; }
.place { display: flex; align-items: center; }
.place :global(input) { flex: 0 0 calc(100% - 3.75rem); margin-left: auto; }
