.map { display: block; width: 100%; height: 100%; overflow: visible; user-select: none; }
text { text-anchor: middle; dominant-baseline: central; font-weight: 700; font-size: 14px; }
.map :global(.glyph svg) { width: 24px; height: 24px; }

.rail { fill: none; stroke: var(--line); stroke-width: 7; stroke-linecap: round; }
.rail.sound-giggle { stroke-width: 10; }
.line-end { fill: var(--night); color: var(--line); }
.call, .giggle, .snore, .doubt { pointer-events: none; }
.reach { fill: transparent; cursor: pointer; }
.reach.pointed { fill: var(--line); fill-opacity: 0.35; stroke: var(--line); stroke-width: 2; }
.call { fill: var(--night); }
.call.noise { fill: var(--line); stroke: var(--night); stroke-width: 2; }

.stop rect { fill: var(--enamel); }
.stop text { fill: white; font-size: 18px; font-weight: 600; }
.stop.tickles rect { fill: #a82a6c; }
.ticklish { fill: #ff7ab826; stroke: var(--you); stroke-width: 2; stroke-dasharray: 1 6; stroke-linecap: round; }

.terminus { color: var(--night); }
.terminus rect { fill: white; stroke: var(--night); stroke-width: 4; }
.terminus :global(.disc) { fill: none; }
.terminus text { fill: var(--night); font-size: 19px; }

.interchange, .interchange-edge { stroke-linecap: round; }
.interchange-edge { stroke: var(--night); stroke-width: 28; }
.interchange { stroke: white; stroke-width: 23; }

.giggle circle { fill: var(--you); }
.giggle text { fill: var(--night); }
.giggle.heard path, .doubt circle { fill: var(--alarm); stroke: white; stroke-width: 1.5; stroke-linejoin: round; }
.giggle.heard text, .doubt text { fill: white; }
.doubt.aside { translate: 10px -13px; scale: 0.85; }

.snore circle { fill: var(--night); stroke: #8089b8; stroke-width: 1.5; stroke-dasharray: 3 3; }
.snore text { fill: #8089b8; translate: 0 -1px; }
.snore.heard circle { fill: var(--snore); stroke: var(--night); stroke-dasharray: none; }
.snore.heard text { fill: var(--night); }

.fixture { fill: #c5cbe8; color: var(--night); }
.glance { fill: var(--night); color: #ff8a80; }
.gaze { fill: #ff8a80; opacity: 0.3; }
.sight { fill: var(--night); color: var(--lamp); }
:is(.glance, .sight, .fixture, .line-end) :global(.disc) { stroke: currentColor; stroke-width: 2; }
.sight.seen { fill: var(--lamp); color: var(--night); scale: 1.15; animation: ring 0.7s ease-out; }
.sightline { stroke: var(--lamp); stroke-width: 2; stroke-dasharray: 2 4; }

.train { pointer-events: none; }
.train g { transition: transform 0.11s ease-out; }
.train rect { fill: none; stroke: var(--carriage, white); stroke-width: 2.5; }

.sounding :is(circle.noise, .giggle, .snore) {
  transform-box: fill-box; transform-origin: center; animation: ring 0.28s ease-out;
}
@keyframes ring { 20% { scale: 1.7; } }

/* With one eye open, you can see that the lights are on. */
.map.lit { --room: #f7e6bf; --carriage: #8a90c4; }
