.stack-panel {
  padding: 1rem 1.1rem;
  border-radius: calc(var(--radius) * 1.6);
  background: linear-gradient(#262233, #111c33 30%, #071226);
  color: var(--foreground);
}

.stage { display: grid; grid-template-columns: minmax(0, 4fr) minmax(0, 7fr); gap: 0 1.1rem; }
.top .segmented { justify-self: end; }
.hardware { --bar-height: 1.05rem; position: relative; display: grid; grid-template-rows: 1fr auto; min-height: 5.9rem; }

.flange, .plate {
  position: relative;
  border-radius: 0.3rem;
  font-size: 0.72rem;
  font-weight: 650;
  text-align: center;
}

.flange {
  display: grid;
  place-items: center;
  background: linear-gradient(#e7ebf1, #aab3c1 55%, #76808f);
  color: #161b24;
}

.plate {
  justify-self: center;
  background: linear-gradient(90deg, #0005, #fff3 30%, #0000 55%, #0005), linear-gradient(#ffe9a8, #e2b04a 50%, #b37d22);
  box-shadow: 0 0.4rem 0.8rem -0.2rem #000a;
  color: #2b1c00;
  line-height: var(--bar-height);
  white-space: nowrap;
}
.plate.hot { background: linear-gradient(#ffc2ad, #ff6b4d); box-shadow: 0 0 1.4rem #ff5233; }

.legend {
  display: flex;
  flex-wrap: wrap;
  justify-content: center;
  gap: 0.2rem 0.7rem;
  margin: 1rem 0 0;
  padding: 0;
  color: var(--muted-foreground);
  font-size: 0.72rem;
  list-style: none;
}
.legend li { margin: 0; }

/* The stack stays in view while a long form beside it is scrolled. */
@media (width >= 66rem) {
  .stack-panel { position: sticky; top: 0.75rem; }
}

@media (width < 36rem) {
  .stack-panel { padding: 0.75rem 0.6rem; }
  .stage { grid-template-columns: minmax(0, 5fr) minmax(0, 6fr); gap: 0 0.6rem; }
}
