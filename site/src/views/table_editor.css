.editor { --code-max-height: 14rem; align-content: start; gap: 0.4rem; }
