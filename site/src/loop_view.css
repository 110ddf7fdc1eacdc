.loop {
  position: relative;
  display: flex;
  flex: 1 0 auto;
  flex-direction: column;
  padding: 8px 10px 0;
  border-radius: 14px;
  background: var(--panel);
}

header { display: flex; align-items: center; gap: 10px; white-space: nowrap; }

h3 {
  display: flex;
  align-items: center;
  gap: 6px;
  margin: 0;
  padding: 2px 10px 2px 7px;
  border-radius: 5px;
  background: var(--line);
  color: var(--night);
  font-size: 0.9rem;
}

h3 :global(svg) { width: 16px; height: 16px; }
p { margin: 0; color: var(--muted-foreground); font-size: 0.82rem; }
b, .allowance.full { color: var(--foreground); }
.absence { position: absolute; inset: auto 10px 2px auto; font-size: 0.7rem; font-style: italic; }
.allowance { margin-inline-start: auto; }

.circuit {
  display: block;
  margin-block: auto;
  width: 100%;
  overflow: visible;
  user-select: none;
  touch-action: pan-y pinch-zoom;
  cursor: ew-resize;
}

.room {
  fill: none;
  stroke: var(--line);
  stroke-width: 2;
  stroke-dasharray: 2 6;
  stroke-linecap: round;
  opacity: 0.45;
}

.rail { fill: none; stroke: var(--line); stroke-width: 7; }

text {
  text-anchor: middle;
  dominant-baseline: central;
  font-size: 12px;
  font-weight: 700;
  fill: var(--muted-foreground);
}

.station { cursor: pointer; outline: none; fill: var(--line); color: var(--night); }
.station :global(.disc) { stroke: white; stroke-width: 2.5; }
.reach { fill: transparent; }
.reach.pointed { fill: #ffffff40; }
.station:focus-visible .reach { stroke: white; stroke-width: 2; stroke-dasharray: 4 3; }
.silent .dot { fill: var(--panel); stroke: var(--line); stroke-width: 3; }
.snore .dot { fill: var(--snore); stroke: white; stroke-width: 2.5; }
.snore text { fill: var(--night); font-size: 19px; translate: 0 -2px; }

.handle { outline: none; }
.handle rect { fill: var(--night); stroke: var(--line); stroke-width: 2; }
.handle path { fill: none; stroke: var(--line); stroke-width: 2; stroke-linecap: round; }
.handle .coupling { stroke-width: 4; }
.handle .spent { opacity: 0.2; }
.handle text { fill: white; font-size: 15px; }
.handle:is(:hover, :focus-visible) rect { stroke: white; stroke-width: 3; }
.handle .arrow { fill: transparent; stroke: none; }

.train {
  fill: none;
  stroke: white;
  stroke-width: 3;
  pointer-events: none;
  transition: transform 0.11s ease-out;
}

.away .train { stroke-dasharray: 2 5; opacity: 0.5; }
.away .rail { opacity: 0.4; }
.locked, .locked .station { cursor: not-allowed; opacity: 1; }
.locked :is(.handle, .room) { opacity: 0.2; }

/* In a short window, each name goes beside its loop, so that all the loops are in view. */
@media (min-width: 901px) and (max-height: 719px) {
  .loop {
    display: grid;
    grid-template-columns: 110px minmax(0, 1fr);
    align-items: center;
    padding-block: 2px;
  }

  header { flex-direction: column; align-items: start; gap: 0; line-height: 1.3; }
  .allowance { margin: 0; }
}
