.alert { margin: 0; padding: 0.35rem 0.75rem; font-size: 0.875rem; line-height: 1.25; }
:global(dialog) .alert { margin-block: 0.4rem; }

.unsaved-sign {
  position: absolute;
  bottom: 0.4rem;
  left: 0.4rem;
  margin: 0;
  padding: 0.15rem 0.4rem;
  border: 2px solid;
  border-radius: 0.4rem;
  background: #9c1c24;
  color: #fff;
  font-size: clamp(0.75rem, 2vw, 1.05rem);
  font-weight: 700;
  line-height: 1.2;
}
