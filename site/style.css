@import "stet/look";

@palette { color: #7a35b8; gray: warm }

:root {
  --font-heading: "Iowan Old Style", "Palatino Linotype", Palatino, Georgia, "Liberation Serif", serif;
  --radius: 10px;
  --font-size: 15px;

  --paper: light-dark(#fbf7ec, #1d1f1a);
  --lawn: light-dark(#dbe7bd, #22301f);
  --lawn-shade: light-dark(#c3d79f, #182417);
  --soil: light-dark(#503827, #3d2b1f);
  --brick: light-dark(#c47c55, #8a573d);
  --mortar: light-dark(#e9dcc2, #4d4436);
  --well: light-dark(#efe7d0, #33362c);
  --chosen: light-dark(#ffe9a3, #5c4d1c);
  --chosen-edge: light-dark(#a87400, #ffd968);
  --secondary: var(--well);
  --pod-shell: #271a11;
  --tag: #f7e9c2;
  --tag-edge: #86683c;
}

html, body { background: var(--paper); }
h1, h2, h3 { margin: 0; font-family: var(--font-heading); }
