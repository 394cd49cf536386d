.toolbar { gap: 0.1rem; }

/* On a phone these words are left for screen readers, so that the buttons fit on one row. */
@media (width < 36rem) {
  .word { position: absolute; clip-path: inset(50%); }
}
