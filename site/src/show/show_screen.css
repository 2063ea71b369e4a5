.program { display: grid; gap: 0.75rem; padding: 1rem; }
h2 { font-size: 1.4rem; }

ol { display: grid; gap: 0.2rem; margin: 0; padding: 0; list-style: none; }
li { display: flex; align-items: center; gap: 0.7rem; margin: 0; padding: 0.35rem 0.6rem; border-radius: 0.6rem; }
li[aria-current] { background: var(--paper); box-shadow: inset 0 0 0 1px var(--rule); }

.who { display: grid; flex: 1; line-height: 1.25; }
.who small { color: var(--muted-foreground); }
.outcome { color: var(--muted-foreground); font: 700 1.15rem var(--font-heading); }
.outcome.hit { color: var(--best); }

.total {
  display: flex;
  align-items: baseline;
  justify-content: space-between;
  margin: 0;
  padding: 0.6rem 0.6rem 0;
  border-block-start: 1px solid var(--rule);
}

.overnight { margin: 0; color: var(--muted-foreground); text-align: center; }

.total strong { font: 700 1.5rem var(--font-heading); }

/* On a phone held sideways, all five dancers are listed beside the stage. */
@media (orientation: landscape) and (height < 34rem) {
  .program { gap: 0.4rem; padding: 0.5rem; }
  li { gap: 0.3rem; padding: 0.15rem 0.4rem; }
  li :global(.portrait) { display: none; }
  .outcome { font-size: 1rem; white-space: nowrap; }
}
