.again { display: flex; flex-wrap: wrap; align-items: center; gap: 0.5rem 0.75rem; }
select { width: auto; }
button { border: 1px solid #0007; background: #fff; }
p { flex: 1 1 16rem; color: var(--muted-foreground); font-size: 0.88rem; }
