.board { display: flex; flex-direction: column; gap: 1.25rem; max-width: 72rem; margin-inline: auto; }
header { display: flex; flex-wrap: wrap; align-items: center; gap: 0.75rem 1rem; }
hgroup { flex: 1 1 20rem; }
h2 { font-size: clamp(1.35rem, 3vw, 1.9rem); }

.pair { display: grid; grid-template-columns: repeat(auto-fit, minmax(min(18rem, 100%), 1fr)); gap: 1.25rem 1.5rem; }
.pair.strips { grid-template-columns: minmax(0, 1fr); }
figcaption { display: flex; gap: 0.4rem; margin: 0 0 0.3rem; }
.mount { container-type: inline-size; padding: 0.6rem; background: var(--paper); box-shadow: 0 1px 2px #0004, 0 6px 18px #0002; }
.marked { position: relative; width: 100cqw; }

/* The target's zoom buttons serve both pictures. They sit beside its caption, so they hide no tone. */
figure:first-child :global(button) { display: none; }
figure :global(.zoomable-buttons) { inset: auto -0.6rem calc(100% + 0.7rem) auto; }

.notes { display: flex; flex-wrap: wrap; gap: 1rem 1.5rem; margin-bottom: 0.75rem; font-size: 0.9rem; }
.notes section { display: grid; grid-template-columns: minmax(0, 1fr); flex: 1 1 28rem; min-width: 0; align-content: start; gap: 0.4rem; }
.notes .recipe { flex-basis: 14rem; }
ol { margin: 0; padding-left: 1.4rem; }

/* On a phone there's no room for the buttons, and a pinch does their job. */
@media (max-width: 30rem) {
  figure :global(button) { display: none; }
}
