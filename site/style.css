@import "stet/look";

@palette { color: #2f6fd0; gray: cool }

main {
  display: grid;
  grid-template-columns: minmax(0, 1fr);
  gap: 1rem;
  max-width: 92rem;
  margin: 0 auto;
  padding: 1rem clamp(0.75rem, 2.5vw, 2rem) 3rem;
}

/* A name, or what a notice quotes, may be one long word. */
h2, h3, p, label, .kinds strong, .toast { overflow-wrap: anywhere; }

.masthead { display: flex; flex-wrap: wrap; align-items: center; justify-content: space-between; gap: 0.5rem 1rem; }
.masthead hgroup { display: flex; flex-wrap: wrap; align-items: baseline; gap: 0 1rem; }
.masthead h1 { margin: 0; font-size: 1.25rem; }
.masthead p { margin: 0; color: var(--muted-foreground); }

/* Each kind of line has a color, by its position. Warm colors are kept for the plates and for warnings. */
.kind-0 { --line: light-dark(#0878b8, #4cc2ff); }
.kind-1 { --line: light-dark(#b8338a, #ff85cf); }
.kind-2 { --line: light-dark(#0d8553, #56dfa0); }
.kind-3 { --line: light-dark(#6c4bd8, #b19cff); }
.kind-4 { --line: light-dark(#b85214, #ffa069); }
.kind-5 { --line: light-dark(#667a00, #c8e35a); }
.kind-6 { --line: light-dark(#007f85, #5ee6e6); }
.kind-7 { --line: light-dark(#3553d6, #8aa4ff); }
.kind-8 { --line: light-dark(#9436b8, #e3a0ff); }
.kind-9 { --line: light-dark(#8a6240, #dcbc9c); }
.kind-10 { --line: light-dark(#39802a, #9be58a); }
.kind-11 { --line: light-dark(#b03a55, #ffa8b8); }

/* A set is of several kinds, so it takes the color of none. */
.for-sets { --line: light-dark(#3d4a63, #dbe4f5); }

/* A heat has the color of its line, and a pattern for its cause. */
.heat.conduction { background: var(--line); }
.heat.extended { background: repeating-linear-gradient(135deg, var(--line) 0 3px, #ffc53d 3px 6px); }
.heat.attenuators { background: repeating-linear-gradient(90deg, var(--line) 0 2px, color-mix(in oklab, var(--line) 45%, #000) 2px 4px); }
.heat.leftover { background: color-mix(in oklab, var(--line) 35%, #fff); }
.heat.other { background: #7f8ba0; }
.heat.extra { background: color-mix(in oklab, var(--line) 14%, transparent); outline: 1px dashed var(--line); outline-offset: -1px; }
.swatch { display: inline-block; width: 0.9rem; height: 0.7rem; margin-right: 0.35rem; border-radius: 2px; vertical-align: -1px; }

.workspace { display: grid; grid-template-columns: minmax(0, 6fr) minmax(34rem, 5fr); align-items: start; gap: 1.5rem; }
@media (width < 66rem) {
  .workspace { grid-template-columns: minmax(0, 1fr); }
}

/* This lets all six tabs show on a phone. */
@media (width < 26rem) {
  [role="tablist"] { justify-content: space-between; gap: 0; }
}

/* A form is a run of records, each of which has its fields and then its buttons. */
[role="tabpanel"] { padding: 0; }
.form { display: grid; grid-template-columns: minmax(0, 1fr); gap: 0.8rem; }
.form p, .form h3 { margin: 0; }
.form h3 { margin-top: 0.4rem; font-size: 0.95rem; }
.form label { grid-template-columns: minmax(0, 1fr); gap: 0.1rem; min-width: 0; }
.form input, .form select { width: 100%; min-width: 0; }
.shelf { display: flex; flex-wrap: wrap; align-items: center; gap: 0.5rem; }
.form .shelf select { flex: 1 1 12rem; width: auto; font-weight: 650; }
.record { display: grid; grid-template-columns: minmax(0, 1fr) auto; align-items: start; gap: 0.25rem; }
.record .buttons { display: flex; min-width: var(--buttons-width, 0); padding-top: 1.45rem; }
.fields { display: grid; grid-template-columns: repeat(auto-fit, minmax(6.5rem, 1fr)); align-items: end; gap: 0.4rem; }
.wide-fields { grid-template-columns: repeat(auto-fit, minmax(13rem, 1fr)); }
.fitting { grid-template-columns: 8rem auto 1fr; }
.spreading { grid-template-columns: minmax(0, 14rem) auto; justify-content: start; }
.fields .caption { padding-bottom: 0.45rem; }
.problem { grid-column: 1 / -1; order: 1; color: var(--destructive); font-size: 0.85rem; }

.record:has(.plate-fields) { --buttons-width: 3.6rem; }
@media (width >= 36rem) {
  .plate-fields { grid-template-columns: minmax(0, 1.6fr) repeat(4, minmax(0, 1fr)); }
}
@media (width < 36rem) {
  .plate-fields > :first-child { grid-column: 1 / -1; }
  .record:has(.plate-fields) { padding-bottom: 0.8rem; border-bottom: 1px solid var(--border); }
}
