.shell { fill: var(--pod-shell); }

.pea[data-gene="color"] { --dark: #7a35b8; --pale: #f8f0ff; --rim: #b98ae4; }
.pea[data-gene="height"] { --dark: #2c7531; --pale: #f1f7cf; --rim: #8fc460; }

.pea circle { fill: transparent; stroke: var(--rim); stroke-width: 1.2; stroke-dasharray: 2.6 2.6; }
.pea text { fill: var(--rim); font: 700 17px var(--font-heading); text-anchor: middle; }
.pea[data-copy] circle { stroke-dasharray: none; }
.pea[data-copy="strong"] circle { fill: var(--dark); }
.pea[data-copy="strong"] text { fill: #fff; }
.pea[data-copy="weak"] circle { fill: var(--pale); }
.pea[data-copy="weak"] text { fill: var(--dark); font-style: italic; }

/* The slant still shows when the bed is too small to tell a square from a circle. */
.penciled { --slip: #fffdf6; --graphite: #4a4d52; rotate: -9deg; }
.pod-icon .penciled { rotate: none; }
.penciled .shell { fill: var(--slip); stroke: var(--graphite); stroke-width: 1; }
.penciled .pea { --rim: var(--dark); }
.pencil rect { fill: var(--slip); stroke: var(--graphite); stroke-width: 1.2; }
.pencil[data-copy="strong"] rect { fill: var(--graphite); }
.pencil[data-copy="weak"] text { fill: var(--graphite); }

.pod-icon {
  display: inline-block;
  width: 100%;
  max-width: 3.5rem;
  height: auto;
  vertical-align: middle;
  overflow: visible;
}
