p { margin-block-start: 0.4rem; }
.habit { color: inherit; }
