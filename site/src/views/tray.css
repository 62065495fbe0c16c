.tray {
  position: relative;
  display: grid;
  place-items: center;
  aspect-ratio: 1.435;
  overflow: clip;
  border: 12px solid #5b1c0e;
  border-radius: 30px;
  background: repeating-linear-gradient(90deg, #2c0c06 0 9%, #38110a 9% 10%);
  box-shadow: inset 0 0 40px #000, 0 0 0 1px #93391b, 0 18px 40px #000b;
}

/* This is the safelight's reflection, which crosses the liquid as the tray rocks. */
.tray::after {
  content: "";
  position: absolute;
  inset: 0 -40%;
  background: linear-gradient(105deg, transparent 38%, #ffb07a14 47%, #ffb07a2b 50%, transparent 56%);
  animation: wash 2.2s ease-in-out infinite alternate;
}

.sheet {
  width: 86%;
  padding: 1.8%;
  background: #ff8648;
  box-shadow: 0 6px 18px #000a;
  animation: drift 2.2s ease-in-out infinite alternate;
}

.sheet :global(canvas) { mix-blend-mode: multiply; }
.still, .tray:has(.still)::after { animation-play-state: paused; }

@keyframes wash { from { translate: -24%; } to { translate: 24%; } }
@keyframes drift { from { translate: -1%; rotate: -0.6deg; } to { translate: 1%; rotate: 0.6deg; } }

@media (prefers-reduced-motion: reduce) {
  .sheet, .tray::after { animation: none; }
}

.tongs { display: flex; flex-wrap: wrap; justify-content: flex-end; gap: 0.5rem; }
.tongs button { min-width: 5.5rem; min-height: 2.75rem; }
.clock { display: flex; flex: 1 1 17rem; align-items: center; gap: 0.75rem; margin-right: 0.5rem; }
[role="timer"] { color: #ff5a36; font: 1.8rem var(--font-digits); text-shadow: 0 0 14px #ff3d12b0; }
.stages { position: relative; display: flex; flex: 1; background: #ffffff14; font-size: 0.75rem; line-height: 1.75rem; text-align: center; }
.stages span { flex-basis: 0; min-width: 0; }
.stages .done { background: #8a3a14; }
.stages i { position: absolute; inset-block: -4px; width: 2px; background: #fff; transition: left 0.13s linear; }
