article, .key { display: grid; align-content: start; gap: 0.5rem; padding: 0.9rem; }
header { display: flex; align-items: center; gap: 0.7rem; }
h3 { font-size: 1.2rem; }
p { margin: 0; }
.truth { color: var(--muted-foreground); font-size: 0.85rem; }

ul { display: flex; flex-wrap: wrap; gap: 0.3rem 1.1rem; margin: 0; padding: 0; list-style: none; }
li { display: flex; align-items: center; gap: 0.25rem; margin: 0; }
li svg { inline-size: 1.15rem; block-size: 1.15rem; }
.fresh { stroke: #e8925f; stroke-width: 1.5; stroke-dasharray: 4 3; }

.key { align-content: center; gap: 0.75rem; padding-inline: 1.25rem; }
