.columns { --column-width: 13rem; --gap: 1rem; }
.about { align-content: start; }
