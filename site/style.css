@import "stet/look";

@palette { color: #b3262e; gray: warm }

:root {
  --radius: 0.6rem;
  --font-heading: "Iowan Old Style", "Palatino Linotype", Palatino, Georgia, serif;
  --paper: light-dark(#f6eedf, #191513);
  --panel: light-dark(#fffcf5, #25201c);
  --rule: light-dark(#e2d4ba, #40372f);
  --coach: light-dark(#27689c, #7db8e6);
  --best: light-dark(#2a7343, #86cf9a);

  /* The stage is 220 by 148. It leaves this much of the window for its controls and the floating
     button that starts the show, or in the show for the masthead. */
  --spare-height: 14rem;
  --widest-stage: calc((100svh - var(--spare-height)) * 220 / 148);
}

html, body { background: var(--paper); }
h1, h2, h3 { margin: 0; font-family: var(--font-heading); }

.page {
  display: grid;
  grid-template-columns: minmax(0, 1fr);
  gap: 0.75rem;
  /* In a short window the page narrows, so that the buttons under the stage stay in sight. */
  max-inline-size: clamp(62rem, (100dvh - var(--around-stage, 18rem)) * 2.43, 78rem);
  margin-inline: auto;
  padding: 0.75rem clamp(0.6rem, 2vw, 1.5rem) 5rem;
}

.page.on-tour { --around-stage: 21.5rem; }

main, .beside { display: grid; grid-template-columns: minmax(0, 1fr); gap: 0.75rem; }

.panel {
  overflow: hidden;
  border: 1px solid var(--rule);
  border-radius: 0.8rem;
  background: var(--panel);
}

/* The yes that starts the show is on the left, over the part of the stage that has no controls. */
.confirm-buttons { flex-direction: row-reverse; justify-content: space-between; }
dialog.confirm p { margin-block-start: 0.4rem; }

/* The stage, with a column beside it that drops below on a narrow screen. */
.hall { display: grid; grid-template-columns: minmax(0, 1fr); gap: 0.75rem; align-items: start; padding: 0; }

@media (width >= 56rem) {
  :root { --spare-height: 10rem; }
  .hall { grid-template-columns: minmax(0, 8fr) minmax(0, 5fr); }
}

/* On a phone held sideways, what goes with the stage is beside it and not under it. */
@media (orientation: landscape) and (height < 34rem) {
  :root { --spare-height: 4.5rem; }
  .hall { grid-template-columns: minmax(0, 1fr); }
  .with-stage { display: grid; grid-template-columns: minmax(0, var(--widest-stage)) minmax(14rem, 1fr); align-items: start; }
  .beside { grid-template-columns: repeat(2, minmax(0, 1fr)); align-items: start; }
  dialog.confirm { inline-size: 15rem; margin-inline-start: 0.6rem; margin-block-end: 0.6rem; }
}

/* Each screen takes the focus as it appears, though it isn't a control. */
[tabindex="-1"]:not(button):focus { outline: none; }
