.shell { fill: var(--pod-shell); }

.pea[data-gene="color"] { --dark: #7a35b8; --pale: #f8f0ff; --rim: #b98ae4; }
.pea[data-gene="height"] { --dark: #2c7531; --pale: #f1f7cf; --rim: #8fc460; }

.pea circle { fill: transparent; stroke: var(--rim); stroke-width: 1.2; stroke-dasharray: 2.6 2.6; }
.pea text { fill: var(--rim); font: 700 17px var(--font-heading); text-anchor: middle; }
.pea[data-copy] circle { stroke-dasharray: none; }
.pea[data-copy="strong"] circle { fill: var(--dark); }
.pea[data-copy="strong"] text { fill: #fff; }
.pea[data-copy="weak"] circle { fill: var(--pale); }
.pea[data-copy="weak"] text { fill: var(--dark); font-style: italic; }

.pod-icon {
  display: inline-block;
  width: 100%;
  max-width: 3.5rem;
  height: auto;
  vertical-align: middle;
}
