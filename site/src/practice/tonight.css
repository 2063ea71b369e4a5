.night-sign {
  position: absolute;
  top: 0.4rem;
  left: 0.4rem;
  display: grid;
  margin: 0;
  padding: 0.2rem 0.5rem;
  border: 2px solid #a06e3f;
  border-radius: 0.4rem;
  background: #253833;
  color: #f1efe4;
  font-size: clamp(0.75rem, 2vw, 1.05rem);
  line-height: 1.2;
}

.kicks-left { color: #f5cf7a; }

/* It has room for two lines, so that the stage stays still as dancers are put in. */
.tonights-three { display: flex; grid-column: 1 / -1; align-items: center; gap: 0.75rem; min-block-size: 2.25rem; padding-inline: 0.25rem; }
.tonights-three p { margin: 0; font-size: 0.875rem; line-height: 1.2; }
.tonights-three button { flex: none; }

@media (width < 40rem) {
  .tonights-three p { flex: 1; }
}
