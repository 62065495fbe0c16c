.easel {
  container-type: inline-size;
  padding: 4.5%;
  overflow: clip;
  border-radius: 10px;
  background: linear-gradient(160deg, #33201a, #170e0c);
  box-shadow: inset 0 1px 0 #ff8a4c40, 0 18px 40px #000b;
}

.window { position: relative; outline: 3px solid #060303; background: #fff; transition: background 0.3s; }
.placed { --band-edge: #ffd9b866; position: absolute; inset-inline: 0; pointer-events: none; transition: top 0.15s; }
.paper { background: #fff; box-shadow: 0 0 0 2px #000, 0 4px 12px #000; }

/* The beam is multiplied with what it falls on. While there's paper out, a red filter covers the lens. */
.beam { position: relative; background: #ffe9d0; mix-blend-mode: multiply; transition: background 0.15s; }
.beam :global(canvas) { mix-blend-mode: multiply; }
.loaded .window { background: #6a6a6a; }
.loaded .beam { background: #ff4f26; }
.loaded .beam :global(canvas) { opacity: 0.75; }
.lit .beam { background: var(--tint); }
.lit .beam :global(canvas) { opacity: 1; }
.lit .window { box-shadow: 0 0 50px color-mix(in srgb, var(--tint) 45%, transparent); }
