.coach { display: grid; gap: 0.6rem; padding: 0.8rem 1rem 1rem; }

header { display: flex; flex-wrap: wrap; align-items: center; justify-content: space-between; gap: 0.5rem; }
h2 { font-size: 1.2rem; }
p { margin: 0; }

ol { display: grid; gap: 0.6rem; margin: 0; padding-inline-start: 1.3rem; }
li { margin: 0; }
li::marker { color: var(--primary-text); font-weight: 700; }

svg { inline-size: 100%; max-inline-size: 32rem; block-size: auto; margin-inline: auto; }
rect { fill: var(--rule); transition: y 0.3s, height 0.3s; }
rect.likely { fill: var(--coach); }
text { fill: var(--muted-foreground); font-size: 12px; text-anchor: middle; }

.suggestions { display: flex; flex-wrap: wrap; gap: 0.5rem; }
.suggestions button { flex: 1; }

.steps-apart { display: none; padding: 1rem; }

/* On an upright phone the suggestions come just under the kick button. */
@media (orientation: portrait) and (width < 56rem) {
  .coach { order: -1; gap: 0.4rem; padding: 0.5rem 0.75rem; }
  header { order: -2; flex-wrap: nowrap; }
  .suggestions { order: -1; flex-wrap: nowrap; }
  .suggestions button { block-size: auto; min-block-size: 2.25rem; white-space: normal; }
  .coach ol { display: none; }
  .steps-apart { display: block; }
}
