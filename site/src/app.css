.room {
  min-height: 100dvh;
  padding: 0.75rem max(clamp(1rem, 2vw, 1.75rem), 50vw - 48rem) 1.5rem;
  background: radial-gradient(70rem 36rem at 50% -8rem, #701c0b, #270b07 55%, transparent) no-repeat #0f0706;
  color: var(--foreground);
}

/* A neutral gray is the fairest thing to judge a print against. */
.room.light { background: #e2e1de; animation: lights-on 0.7s; --muted-foreground: #55524e; --border: #c2c0bb; }

@keyframes lights-on { from { filter: brightness(0.15); } }

header { display: flex; flex-wrap: wrap; align-items: center; gap: 0.25rem 2rem; margin-bottom: 1.25rem; }
h1 { font-size: 1.45rem; }
header :global([role="tablist"]) { flex: 1; }
.lost { position: sticky; top: 0.5rem; z-index: 5; margin-bottom: 1rem; }
.loading { padding: 30vh 0; color: var(--muted-foreground); text-align: center; }

@media (max-width: 76rem) {
  header { column-gap: 0; justify-content: space-between; }
  h1 { font-size: 1.2rem; }
  header :global([role="tablist"]) { order: 1; flex-basis: 100%; }
}

/* Five titles don't fit side by side with their stars, and on a phone they wrap too. */
@media (max-width: 50rem) {
  header :global([role="tablist"]) { justify-content: space-between; gap: 0.4rem; }
  header :global([role="tab"]) { flex-direction: column; justify-content: start; gap: 0; height: auto; padding-block: 0.45rem; }
}

@media (max-width: 34rem) {
  header :global([role="tab"]) { flex: 0 1 auto; font-size: 0.8rem; line-height: 1.25; white-space: normal; }
}
