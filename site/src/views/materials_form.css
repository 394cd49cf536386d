.columns { --column-width: 13rem; --gap: 1rem; }
.about { align-content: start; }
.editor { --code-max-height: 14rem; align-content: start; gap: 0.4rem; }
