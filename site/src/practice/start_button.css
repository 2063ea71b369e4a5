button { display: grid; align-content: center; gap: 0; block-size: auto; border-radius: 0.8rem; line-height: 1.25; }
button:disabled { border: 1px dashed var(--muted-foreground); background: none; opacity: 0.75; }
strong { font-size: 1.05rem; }
small { color: inherit; font-weight: 400; }

@media (width < 56rem) {
  button { position: fixed; z-index: 1; inset: auto 0.6rem 0.6rem; padding: 0.6rem; }
  button:disabled { display: none; }
}

/* On a phone held sideways it keeps to the corner under the controls, clear of the stage. */
@media (width < 56rem) and (orientation: landscape) and (height < 34rem) {
  button { inset-inline-start: auto; inline-size: 13rem; padding-block: 0.25rem; }
}
