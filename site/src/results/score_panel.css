.score { display: grid; align-content: space-between; gap: 0.75rem; padding: 1.1rem 1.25rem; }
header { display: flex; flex-wrap: wrap; align-items: center; gap: 0.25rem 1.25rem; }
header div { flex: 1 1 14rem; }
h2 { font-size: 1.5rem; }
p { margin: 0; }
.percent { color: var(--primary-text); font: 700 4.25rem/1 var(--font-heading); }

.bar { display: flex; block-size: 1.1rem; overflow: hidden; border-radius: 0.3rem; }
.earned { background: var(--primary); }
.misjudged { background: light-dark(#cdbd9f, #6b5e4e); }
.tired { background: #e8925f; }
.miscast { background: var(--coach); }

ul { display: flex; flex-wrap: wrap; gap: 0.2rem 1.25rem; margin: 0; padding: 0; list-style: none; }
li { margin: 0; }
li i { display: inline-block; inline-size: 0.7rem; block-size: 0.7rem; margin-inline-end: 0.35rem; border-radius: 2px; }

/* A high-contrast theme would otherwise blank them. */
.bar, li i { forced-color-adjust: none; }
