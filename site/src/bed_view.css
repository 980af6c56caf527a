.bed { display: block; width: 100%; height: 100%; user-select: none; overflow: visible; }

.edging { fill: none; stroke: var(--mortar); stroke-width: 26; }
.bricks { fill: none; stroke: var(--brick); stroke-width: 22; stroke-dasharray: 34 3; }
.soil { fill: var(--soil); stroke: #0004; stroke-width: 3; }

.runners {
  fill: none;
  stroke: #b5d98a;
  stroke-opacity: 0.24;
  stroke-width: 3;
  stroke-linecap: round;
}

.tray { fill: var(--pod-shell); }
.name rect { fill: none; }
.name text { fill: #d9c3a8; font: 700 13px var(--font-sans); text-anchor: middle; }
.name.seen rect { fill: #dcc9a0; }
.name.seen text { fill: #33261a; }

.twine {
  stroke: #ecd9a8;
  stroke-opacity: 0.3;
  stroke-width: 2;
  stroke-dasharray: 2 7;
  stroke-linecap: round;
}

.arrow { fill: var(--tag); stroke: var(--tag-edge); stroke-width: 1.5; stroke-linejoin: round; }
.line.lit .twine, .line:hover .twine { stroke-opacity: 0.85; stroke-width: 3; }

.planting { cursor: pointer; outline: none; }

.plot {
  fill: #fff;
  fill-opacity: 0;
  stroke: #ffd968;
  stroke-opacity: 0;
  stroke-width: 3;
  transition: fill-opacity 0.15s;
}

.planting:hover .plot { fill-opacity: 0.07; }
.planting[aria-pressed="true"] .plot { fill-opacity: 0.1; stroke-opacity: 1; }
.planting:focus-visible .plot { stroke-width: 5; }

.glow { opacity: 0; transition: opacity 0.8s; }
.planting[data-growth="blooming"] .glow { opacity: 1; }

.sway { transition: transform 0.6s, filter 0.6s; }

.planting[data-growth="wilted"] .sway {
  transform: skewX(-24deg) scaleY(0.8);
  filter: sepia(0.75) brightness(0.85);
}

.runners.broken, .line.broken .twine { stroke: #ff8a70; stroke-opacity: 1; stroke-width: 4; }

@media (prefers-reduced-motion: no-preference) {
  .solved .sway { animation: sway 3.2s ease-in-out infinite; }
}

@keyframes sway {
  25% { rotate: 4deg; }
  75% { rotate: -4deg; }
}

.solved .twine, .solved .planting:not(:focus-visible) .plot { opacity: 0; }
.hinted { fill: none; stroke: #6fdcff; stroke-width: 4; pointer-events: none; }
