p { margin: 0; padding: 0.4rem 0.75rem; }
