.plant { stroke-linecap: round; stroke-linejoin: round; }

.plant[data-color="strong"] {
  --banner: #c99af0;
  --wing: #8b3fc7;
  --streak: #9d5ed6;
  --keel: #e9d3fb;
}

.plant[data-color="weak"] {
  --banner: #fffdf6;
  --wing: #ebe6d2;
  --streak: #cfd6b0;
  --keel: #c9dc9a;
}

.mound { fill: #000; opacity: 0.22; }
.cane { stroke: #d9b777; stroke-width: 3; }
.stem, .tendril { fill: none; stroke: #8fc460; stroke-width: 3; }
.tendril { stroke-width: 2; }
.leaf { fill: #6fae4e; stroke: #3f7530; stroke-width: 1; }
.vein { stroke: #a9d680; stroke-width: 1; }
.banner { fill: var(--banner); stroke: var(--streak); stroke-width: 1; }
.streaks { stroke: var(--streak); stroke-width: 1; opacity: 0.7; }
.wing { fill: var(--wing); stroke: var(--streak); stroke-width: 0.8; }
.keel { fill: var(--keel); }

@media (prefers-reduced-motion: no-preference) {
  .vine { animation: open 0.5s ease-out; }
  .flower, .bud { animation: open 0.6s cubic-bezier(0.3, 1.7, 0.5, 1) 0.1s backwards; }
}

@keyframes open {
  from { scale: 0; }
}
