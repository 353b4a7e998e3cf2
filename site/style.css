@import "stet/look";

/* The color is that of samian ware. Each view's own styles are in the file beside it. */
@palette { color: #a8432a; gray: warm }

:root {
  --radius: 6px;
  --spacing: 3.5px;
  --font-heading: "Iowan Old Style", "Palatino Linotype", Palatino, Georgia, "Liberation Serif", serif;
  /* A focus ring in the page's own red would look like a mistake. */
  --ring: light-dark(#3d6a8f, #5b8fba);
  --desk: light-dark(#ece5da, #2b2622);
  /* Drawings are black on white in dark mode too, as they'll be printed. */
  --paper: #fff;
  --marker: #d2491f;
  --paper-shadow: 0 1px 2px #0002, 0 6px 20px #0001;
}

h1, h2, h3 { margin: 0; font-family: var(--font-heading) }
h3 { font-size: 1.1rem }

@page a4 { size: A4; margin: 0 }
@page letter { size: letter; margin: 0 }
