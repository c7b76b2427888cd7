.diagram {
  display: grid;
  grid-template-columns: minmax(0, 5fr) minmax(3.5rem, 4fr) auto;
  margin: 0;
}
ul { display: grid; grid-auto-rows: 1fr; margin: 0; padding: 0; list-style: none }
li {
  display: flex;
  align-items: center;
  gap: 0.625rem;
  margin: 0;
  padding-block: 0.25rem;
  font-weight: 600;
}
li > div {
  display: grid;
  flex: 1;
  min-width: 0;
  padding: 0.5rem 0.75rem;
  border: 1px solid var(--input);
  border-radius: var(--radius);
  background: var(--card);
  overflow-wrap: anywhere;
}
b { font-weight: inherit }
small { color: var(--muted-foreground); font-weight: 400 }
.spare > div { border: 1px dashed var(--input); background: none; font-weight: 400 }

/* With no height of its own, the drawing takes that of the columns beside it. */
svg { width: 100%; height: 0; min-height: 100%; overflow: visible }
path {
  fill: none;
  stroke: var(--proof);
  stroke-width: 2;
  stroke-dasharray: 1 6;
  stroke-linecap: round;
  vector-effect: non-scaling-stroke;
}
path.used { stroke-width: 3; stroke-dasharray: none }
