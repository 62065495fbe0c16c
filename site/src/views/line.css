.line { grid-area: line; display: flex; align-items: flex-start; justify-content: center; gap: 2%; min-height: 5.5rem; border-top: 2px solid #7a5038; }
p { padding-top: 1rem; color: var(--muted-foreground); font-size: 0.85rem; }
.hung { position: relative; display: block; flex: 0 1 6.25rem; min-width: 0; padding: 6px 0 0; font-size: 0.75rem; text-align: center; }

/* This is the peg. */
.hung::after { content: ""; position: absolute; top: -8px; left: calc(50% - 3px); width: 6px; height: 20px; border-radius: 2px; background: #c99461; }

.paper { display: block; margin-bottom: 0.25rem; padding: 3px; background: var(--paper); box-shadow: 0 3px 8px #0006; transform-origin: top; transition: rotate 0.2s; }
.hung[aria-current="true"] .paper { outline: 2px solid var(--primary); }
.hung:hover .paper { rotate: 3deg; }
