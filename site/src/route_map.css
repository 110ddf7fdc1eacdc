.map { display: block; width: 100%; height: 100%; overflow: visible; user-select: none; }
text { text-anchor: middle; dominant-baseline: central; font-weight: 700; font-size: 14px; }

.rail { fill: none; stroke: var(--line); stroke-width: 7; stroke-linecap: round; }
.rail.sound-giggle { stroke-width: 10; }
.line-end { fill: var(--night); color: var(--line); }
.line-end :global(.disc) { stroke: currentColor; stroke-width: 2; }
.reach { fill: transparent; cursor: pointer; }
.pointed { fill: var(--line); fill-opacity: 0.35; stroke: var(--line); stroke-width: 2; }
.pointed, .call { pointer-events: none; }
.call { fill: var(--night); }
.call.noise { fill: var(--line); stroke: var(--night); stroke-width: 2; }

.stop rect { fill: var(--enamel); }

/* A letter can have any number of accents piled on it, so they're cut off at the sign's edge. */
.stop text {
  fill: white;
  font-size: 18px;
  font-weight: 600;
  white-space: pre;
  clip-path: polygon(-103px -14px, 103px -14px, 103px 14px, -103px 14px) view-box;
}

@media (max-width: 600px) { .stop > * { scale: min(1.3, var(--most-stretch)) 1.3; } }
.stop.tickles rect { fill: var(--ticklish); }

.ticklish {
  fill: #ff7ab826;
  stroke: var(--you);
  stroke-width: 2;
  stroke-dasharray: 1 6;
  stroke-linecap: round;
}

.terminus { color: var(--night); }
.terminus rect { fill: white; stroke: var(--night); stroke-width: 4; }
.terminus :global(.disc) { fill: none; }
.terminus text { fill: var(--night); font-size: 19px; }

.gaze { fill: #ff5f52; opacity: 0.45; }
.sightline { stroke: var(--lamp); stroke-width: 2; stroke-dasharray: 2 4; }

.train { pointer-events: none; }
:is(.train, .rider) g { transition: transform 0.11s ease-out; }
.train rect { fill: none; stroke: var(--carriage, white); stroke-width: 2.5; }

.sounding .call.noise, .sounding :global(.giggle), .sounding :global(.snore) {
  transform-box: fill-box;
  transform-origin: center;
  animation: ring 0.28s ease-out;
}

@keyframes ring { 20% { scale: 1.7; } }

/* With one eye open, you can see that the lights are on. */
.map.lit { --room: #f7e6bf; --carriage: #8a90c4; }
