header { display: flex; flex-wrap: wrap; align-items: center; gap: 0.25rem 1rem; container-type: inline-size; }
hgroup { flex: 1 1 auto; }
h1 { color: var(--primary-text); font-size: 1.9rem; line-height: 1.1; }
p { margin: 0; }

nav { display: flex; flex: 1 1 auto; align-items: center; justify-content: end; }
nav button { padding-inline: 0.6rem; }
.troupe-number { margin-inline-end: 0.75rem; font: italic 1.05rem var(--font-heading); white-space: nowrap; }

/* On a small laptop, a second row would push the stage's buttons out of sight. */
@container (57rem <= width < 64rem) {
  #your-evenings .label { display: none; }
}

@media (width < 40rem) {
  .label { display: none; }
  .troupe-number { margin-inline-end: auto; }
}

/* On a phone held sideways it's one row, so that the show's stage fits under it. */
@media (orientation: landscape) and (height < 34rem) {
  h1 { font-size: 1.5rem; }
  hgroup p, .label { display: none; }
}
