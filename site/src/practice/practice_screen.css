.troupe { display: grid; grid-template-columns: minmax(0, 1fr); gap: 0.4rem; }

@media (width >= 56rem) {
  .troupe { grid-template-columns: minmax(0, 1fr) 10rem; }
}
