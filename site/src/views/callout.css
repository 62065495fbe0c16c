.callout { position: absolute; width: var(--diameter); height: var(--diameter); border: 2px solid var(--ink); border-radius: 50%; box-shadow: 0 0 0 1px #000a; translate: -50% -50%; }
.callout > * { position: absolute; top: 50%; left: 50%; }
i { height: 2px; margin-top: -1px; padding-left: calc(var(--diameter) / 2 - 1px); background: var(--ink) content-box; transform-origin: left; }
.callout span { padding: 0 0.35em; border-radius: 3px; background: var(--label); line-height: 1.4; white-space: nowrap; }
