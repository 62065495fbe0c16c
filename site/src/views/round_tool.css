/* A finger on the tool moves it any way. Elsewhere on the easel, one can still scroll the page. */
.field { position: absolute; inset: 0; cursor: crosshair; touch-action: pan-y; user-select: none; }
.wand { --inside: #26100b; --outside: transparent; }
.hole { --inside: transparent; --outside: #26100b; }

/* Until the lamp is on, the negative shows faintly through the shadow, so that it can be aimed. */
.shadow {
  position: absolute;
  inset: 0;
  background: radial-gradient(
    circle at var(--across) var(--down),
    var(--inside) calc(var(--rim) - var(--softness)),
    var(--outside) calc(var(--rim) + var(--softness))
  );
  opacity: 0.8;
  pointer-events: none;
}

.shadow.lit { opacity: 1; }

.rim {
  position: absolute;
  top: var(--down);
  left: var(--across);
  width: calc(2 * var(--rim));
  aspect-ratio: 1;
  border: 1px dashed var(--safelight);
  border-radius: 50%;
  cursor: move;
  touch-action: none;
  translate: -50% -50%;
}

/* It lies outside the rim, toward the middle of the easel, so it's whole wherever the tool is. */
.grip {
  position: absolute;
  top: 100%;
  left: 50%;
  padding-inline: 1em;
  border-radius: 4px;
  background: var(--safelight);
  color: #210b03;
  font-size: clamp(0.6rem, 2cqw, 0.8rem);
  font-weight: 600;
  line-height: max(3.6cqw, 1.3em);
  white-space: nowrap;
  translate: calc(-1 * var(--across)) 0;
}

.low .grip { top: auto; bottom: 100%; }
