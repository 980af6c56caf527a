.tag rect { fill: var(--tag); stroke: var(--tag-edge); stroke-width: 1.5; transition: fill 0.3s; }

.tag text {
  fill: #33261a;
  font: 700 22px var(--font-heading);
  font-variant-numeric: lining-nums;
  text-anchor: middle;
}

.mark path {
  fill: none;
  stroke: #fff;
  stroke-width: 2.2;
  stroke-linecap: round;
  stroke-linejoin: round;
}

.tag[data-standing="met"] rect { fill: #dcebc0; stroke: #6c9450; }
.tag[data-standing="met"] .mark { fill: #3f7530; }
.tag[data-standing="broken"] rect { fill: #ffd3c7; stroke: #c0341d; stroke-width: 3; }
.tag[data-standing="broken"] .mark { fill: #c0341d; }

.tag-icon { flex: none; width: 4.2rem; }
