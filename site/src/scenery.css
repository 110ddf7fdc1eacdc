path { stroke-linejoin: round; stroke-linecap: round; transition: fill 0.35s, stroke 0.35s; }
.star { fill: #c9d2ff; opacity: 0.45; }
.moon { fill: #f6e7b4; }
.grounds { fill: #151c3d; }
.walls { fill: var(--room); stroke: var(--masonry); stroke-width: 5; }
.roof { fill: var(--masonry); stroke: var(--masonry); stroke-width: 5; }
.floors { fill: none; stroke: var(--masonry); stroke-width: 4; opacity: 0.7; }
.window { fill: var(--night); stroke: #3a4585; stroke-width: 3; }
