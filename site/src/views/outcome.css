.outcome { display: flex; flex-wrap: wrap; align-items: center; gap: 0.5rem 0.75rem; padding: 0.6rem 0.9rem; border-radius: 8px; background: #fff; }
p { flex: 1 1 12rem; font-weight: 600; }
.rating { color: light-dark(#b85a00, #ffb14a); font-size: 0.8em; }
.outcome .rating { font-size: 1.6rem; line-height: 1; }
