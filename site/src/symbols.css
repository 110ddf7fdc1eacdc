text { text-anchor: middle; dominant-baseline: central; font-weight: 700; font-size: 14px; }

.interchange, .interchange-edge { stroke-linecap: round; }
.interchange-edge { stroke: var(--night); stroke-width: 28; }
.interchange { stroke: white; stroke-width: 23; }

.giggle circle { fill: var(--you); }
.giggle text { fill: var(--night); }

.giggle.heard path, .doubt circle {
  fill: var(--alarm);
  stroke: white;
  stroke-width: 1.5;
  stroke-linejoin: round;
}

.giggle.heard text, .doubt text { fill: white; }
.doubt.small { scale: 0.85; }

.snore circle { fill: var(--night); stroke: #8089b8; stroke-width: 1.5; stroke-dasharray: 3 3; }
.snore text { fill: #8089b8; translate: 0 -1px; }
.snore.heard circle { fill: var(--snore); stroke: var(--night); stroke-dasharray: none; }
.snore.heard text { fill: var(--night); }

.fixture { fill: #c5cbe8; color: var(--night); }
.glance { fill: var(--night); color: #ff8a80; }
.sight { fill: var(--night); color: var(--lamp); scale: 0.88; }
:is(.glance, .sight, .fixture) :global(.disc) { stroke: currentColor; stroke-width: 2; }

/* It ducks as it's seen, since a bounce would cover its neighbours. */
.sight.seen {
  fill: var(--lamp);
  color: var(--night);
  scale: 1;
  transition: scale 0.6s cubic-bezier(0.2, -9, 0.5, 1);
}

.giggle, .snore, .doubt { pointer-events: none; }

@media (max-width: 600px) {
  :global(.map) :is(.giggle.heard, .doubt:not(.small)) { scale: 1.35; }
  .doubt.small { scale: 1; }
}
