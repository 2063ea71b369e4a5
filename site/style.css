@import "stet/look";

@palette { color: #b3262e; gray: warm }

:root {
  --radius: 0.6rem;
  --font-heading: "Iowan Old Style", "Palatino Linotype", Palatino, Georgia, serif;
  --paper: light-dark(#f6eedf, #191513);
  --panel: light-dark(#fffcf5, #25201c);
  --rule: light-dark(#e2d4ba, #40372f);
  --coach: light-dark(#27689c, #7db8e6);
  --best: light-dark(#2a7343, #86cf9a);
}

html, body { background: var(--paper); }
h1, h2, h3 { margin: 0; font-family: var(--font-heading); }

.page {
  display: grid;
  grid-template-columns: minmax(0, 1fr);
  gap: 0.75rem;
  /* In a short window the page narrows, so that the buttons under the stage stay in sight. */
  max-inline-size: clamp(62rem, (100dvh - 18rem) * 2.43, 78rem);
  margin-inline: auto;
  padding: 0.75rem clamp(0.6rem, 2vw, 1.5rem) 5rem;
}

main, .beside { display: grid; grid-template-columns: minmax(0, 1fr); gap: 0.75rem; }

.panel {
  overflow: hidden;
  border: 1px solid var(--rule);
  border-radius: 0.8rem;
  background: var(--panel);
}

/* The stage, with a column beside it that drops below on a narrow screen. */
.hall { display: grid; grid-template-columns: minmax(0, 1fr); gap: 0.75rem; align-items: start; padding: 0; }

@media (width >= 56rem) {
  .hall { grid-template-columns: minmax(0, 8fr) minmax(0, 5fr); }
}

/* Each screen takes the focus as it appears, though it isn't a control. */
[tabindex="-1"]:not(button):focus { outline: none; }
