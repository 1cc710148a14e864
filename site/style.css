@import "stet/look";

@palette { color: #f2b04a; gray: warm }

/* Each view's own styles are in the .css file beside it. */
:root {
  --background: light-dark(#fff, var(--outline));
  --card: light-dark(#fff, #211924);
  --popover: light-dark(#fff, #211924);
  --border: #372c3a;
  --brass: #f2b04a;
  /* The routes' colors are kept well away from this one, which is an untried notch's. */
  --untried: #352b38;
  /* This sets a mark off from the colors under it. It's also the page's background. */
  --outline: #19121b;
  --font-heading: Rockwell, "Roboto Slab", "Bookman Old Style", Georgia, serif;
}

dialog header { display: flex; align-items: center; justify-content: space-between; }
dialog header h2 { margin: 0; }

@media (prefers-reduced-motion: reduce) {
  * { animation: none !important; transition: none !important; }
}
