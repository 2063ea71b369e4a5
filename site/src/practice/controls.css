.controls { display: grid; grid-template-columns: minmax(0, 1fr); gap: 0.75rem; padding: 0.75rem 1rem 1rem; }

.picker { display: flex; align-items: center; gap: 0.6rem; }
.picker input { flex: 1; min-inline-size: 0; }

.height { display: grid; inline-size: 5.25rem; margin: 0; line-height: 1.15; white-space: nowrap; }
.height strong { font: 700 1.75rem/1.1 var(--font-heading); }
.height small { color: var(--muted-foreground); }

.actions { display: grid; grid-auto-flow: column; grid-auto-columns: 1fr; gap: 0.6rem; }
.actions button { display: grid; gap: 0; block-size: auto; padding: 0.5rem; line-height: 1.25; }
.actions strong { font-size: 1.05rem; }
.actions small { color: inherit; font-weight: 400; white-space: normal; }

@media (width < 24rem) {
  .controls { gap: 0.4rem; padding: 0.5rem; }
  .actions { grid-template-columns: 2fr 3fr; gap: 0.4rem; }
  .actions button { align-content: center; padding-inline: 0.15rem; white-space: normal; }
  .actions strong { font-size: 0.875rem; }
}

/* On a phone held sideways they're a column beside the stage. */
@media (orientation: landscape) and (height < 34rem) {
  .controls, .actions { gap: 0.4rem; }
  .controls { align-self: center; padding: 0.4rem 0.6rem; }
  .picker { flex-wrap: wrap; row-gap: 0; }
  .picker input { inline-size: 0; }
  .height { display: flex; align-items: baseline; justify-content: center; gap: 0.5rem; inline-size: 100%; }
  .actions { grid-auto-flow: row; }
  .actions button { padding: 0.25rem; white-space: normal; }
}
