figcaption { margin: 0 0 0.5rem; }
.mount { padding: 3.5%; background: var(--paper); box-shadow: 0 8px 24px #000a; rotate: -1deg; }
h2 { margin-bottom: 0.35rem; font-size: 1.3rem; }
p { color: var(--muted-foreground); font-size: 0.9rem; }
