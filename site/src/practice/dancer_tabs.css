.dancer-tabs {
  display: grid;
  grid-template-columns: repeat(5, minmax(0, 1fr));
  gap: 0.4rem;
  padding: 0;
  overflow: visible;
  border: 0;
  background: none;
  box-shadow: none;
}

.dancer-tabs :global([role="tab"]) {
  display: flex;
  justify-content: start;
  gap: 0.55rem;
  block-size: auto;
  margin: 0;
  padding: 0.45rem 0.55rem;
  border: 1px solid var(--rule);
  border-radius: 0.8rem;
  background: var(--panel);
  color: var(--foreground);
  box-shadow: none;
}

.dancer-tabs :global([role="tab"][aria-selected="true"]) {
  border-color: var(--primary-text);
  box-shadow: inset 0 0 0 1px var(--primary-text);
}

.about { display: grid; flex: 1; gap: 0.1rem; min-inline-size: 0; line-height: 1.15; text-align: start; }
.plan, .lost { color: var(--muted-foreground); font-size: 0.8rem; font-weight: 400; }
.plan.set { color: var(--primary-text); font-weight: 700; }

.pips { display: flex; gap: 1px; margin-block-start: 0.15rem; }
.pips i { flex: 0 1 0.45rem; block-size: 0.3rem; border-radius: 1px; background: #4c9a62; }
.pips .tiring { background: #e8925f; }
.pips .used { background: var(--rule); }

/* A high-contrast theme has few colors, so a free kick is solid, a tiring one hollow and a used one
   a dash. */
@media (forced-colors: active) {
  .pips { forced-color-adjust: none; }
  .pips i { block-size: 0.6rem; border: 1px solid CanvasText; background: CanvasText; }
  .pips .tiring { background: Canvas; }
  .pips .used { border-width: 0 0 2px; background: Canvas; }
}

@media (width < 64rem) {
  .prefix { display: none; }
}

/* It may need two lines, and always has them, so that the stage stays still as a dancer tires. */
@media (width < 28rem) {
  .lost { min-block-size: 2lh; white-space: normal; }
}

@media (width < 56rem) {
  .dancer-tabs { gap: 0.25rem; }
  .dancer-tabs :global([role="tab"]) { flex-direction: column; gap: 0.2rem; padding: 0.4rem 0.25rem; }
  .about { inline-size: 100%; font-size: 0.85rem; text-align: center; }
  .pips { justify-content: center; }
}
