/* The two borders are the posts that the plate hangs from. */
.wiring {
  display: flex;
  margin: 0 9%;
  border-inline: 3px solid #8d7a4d99;
}

.bundle {
  position: relative;
  display: flex;
  flex: 1 1 0;
  flex-direction: column;
  align-items: center;
  justify-content: end;
  gap: 3px;
  min-width: 0;
  padding: 0.3rem 0;
  container-type: inline-size;
  opacity: 0.6;
  transition: flex 0.25s, opacity 0.25s;
}
.bundle.chosen { position: static; flex: 1.6 0 4.6rem; container-type: normal; opacity: 1; }

.strands {
  position: absolute;
  inset-block: 0;
  max-width: 90%;
  background: repeating-linear-gradient(90deg, var(--line) 0 2px, #0000 2px 5px);
}
.unfitted .strands { background: repeating-linear-gradient(var(--line) 0 4px, #0000 4px 8px); }

/* Heat is seen to run down the chosen lines. */
.chosen:not(.unfitted) .strands {
  background: linear-gradient(var(--line) 55%, #ffd9a0 88%, #fff 96%, var(--line)) 0 0 / 100% 4.85rem;
  mask: repeating-linear-gradient(90deg, #000 0 2px, #0000 2px 5px);
}
@media (prefers-reduced-motion: no-preference) {
  .chosen .strands { animation: run-down 2.6s linear infinite; }
}
@keyframes run-down { to { background-position-y: 4.85rem; } }

/* A drag goes to the nearest list, so each one reaches from the top of its wires to the foot of its
   bar. Its height is for the attenuators that are mounted, so that no bar moves during a drag. */
.bundle :global(.mounts) {
  --chip-height: 2.125rem;
  position: static;
  display: flex;
  flex: 1;
  flex-direction: column;
  flex-wrap: nowrap;
  align-items: center;
  justify-content: end;
  gap: 3px;
  box-sizing: content-box;
  width: 100%;
  min-height: calc(var(--mounted) * (var(--chip-height) + 3px) - 3px);
  contain: size;
  margin: -0.3rem 0 calc(-0.3rem - var(--bar-height));
  padding: 0.3rem 0 calc(0.3rem + var(--bar-height));
}

/* A click goes to the list that it's on, so this spreads each one over all the wires and the bar. */
.bundle :global(.mounts)::before { content: ""; position: absolute; inset: 0; z-index: 1; }

.bundle :global(.mounts li) {
  z-index: 2;
  flex: 0 1 var(--chip-height);
  min-height: 0;
  gap: 0;
  padding: 0 0.35rem 0 0;
  border: 1px solid var(--line);
  border-radius: 0.3rem;
  background: #14304d;
  box-shadow: 0 0 0.6rem color-mix(in oklab, var(--line) 45%, transparent);
  font-size: 0.75rem;
  font-weight: 650;
  white-space: nowrap;
}

.attenuator {
  position: relative;
  width: 1.7rem;
  max-width: 100%;
  overflow: hidden;
  border: 1px solid var(--line);
  border-radius: 0.25rem;
  background: #101a2e;
  font-size: 0.68rem;
  text-align: center;
}

/* Where there's no room for its size, an attenuator is a plain block. */
@container (width < 1.1rem) {
  .attenuator { background: var(--line); color: transparent; }
}
