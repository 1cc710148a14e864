@import "stet/look";

@palette { color: #f2b04a; gray: warm }

/* Each view's own styles are in the .css file beside it. */
:root {
  --brass: #f2b04a;
  --font-heading: Rockwell, "Roboto Slab", "Bookman Old Style", Georgia, serif;
}
