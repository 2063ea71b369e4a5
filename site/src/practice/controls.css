.controls { display: grid; gap: 0.75rem; padding: 0.75rem 1rem 1rem; }

.picker { display: flex; align-items: center; gap: 0.6rem; }
.picker input { flex: 1; min-inline-size: 0; }

.height { display: grid; inline-size: 5.25rem; margin: 0; line-height: 1.15; white-space: nowrap; }
.height strong { font: 700 1.75rem/1.1 var(--font-heading); }
.height small { color: var(--muted-foreground); }

.actions { display: grid; grid-auto-flow: column; grid-auto-columns: 1fr; gap: 0.6rem; }
.actions button { display: grid; gap: 0; block-size: auto; padding: 0.5rem; line-height: 1.25; }
.actions strong { font-size: 1.05rem; }
.actions small { color: inherit; font-weight: 400; white-space: normal; }
