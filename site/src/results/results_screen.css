.overview, .dancers { display: grid; gap: 0.75rem; }
.overview { grid-template-columns: repeat(auto-fit, minmax(min(26rem, 100%), 1fr)); }
.dancers { grid-template-columns: repeat(auto-fill, minmax(min(19rem, 100%), 1fr)); }
.figures { --background: var(--panel); padding: 0.25rem 1.25rem; }
