.tally {
  position: absolute;
  inset: 0;
  display: grid;
  grid-template: repeat(var(--rows), minmax(0, 1fr)) / repeat(20, minmax(0, 1fr));
  margin: 0;
  padding: 0;
  list-style: none;
  pointer-events: none;
}

li {
  container-type: size;
  display: flex;
  align-items: flex-end;
  justify-content: center;
  margin: 0;
  overflow: hidden;
  border: dashed var(--band-edge, transparent);
  border-width: 1px 0 0 1px;
}

.at-top { align-items: flex-start; }
.at-top .label { margin: min(5px, 4cqh) 0 0; }

/* The type shrinks until the label fits. These are roughly its length and depth in ems. */
.label {
  --length: calc(0.56 * var(--letters) + 0.8);
  --depth: calc(1.65 * var(--lines));

  margin-bottom: min(5px, 4cqh);
  padding-inline: 0.4em;
  border-radius: 3px;
  background: #120705d9;
  color: #ffe3d0;
  font-size: min(0.8rem, 100cqw / var(--length), 100cqh / var(--depth));
  line-height: 1.45;
  white-space: nowrap;
}

@container (width < 5rem) and (orientation: portrait) {
  .label { writing-mode: vertical-rl; font-size: min(0.7rem, 96cqh / var(--length), 100cqw / var(--depth)); }
}

/* layout/time_labels.stet leaves room for these labels and the bands', so they mustn't be larger. */
.center { --diameter: 11px; --ink: #ffe3d0; --label: #120705d9; color: #ffe3d0; font-size: min(0.8rem, var(--type)); pointer-events: none; }
