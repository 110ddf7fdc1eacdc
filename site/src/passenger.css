.passenger { stroke-width: 2; stroke-linecap: round; stroke-linejoin: round; }
.head { fill: #e9b48a; stroke: var(--night); }
.cap { fill: var(--you); stroke: var(--night); }
.bobble, .white { fill: white; stroke: var(--night); stroke-width: 1.5; }
.cheek { fill: #f0708a; opacity: 0.5; transition: r 0.15s; }
.pupil { fill: var(--night); }
.lid, .mouth { fill: none; stroke: var(--night); }
:is(.giggling, .snoring, .caught) .mouth { fill: #6b1730; }
:is(.straining, .giggling) .cheek { r: 6.5px; opacity: 0.85; }
