.ranges { padding-block: 0.6rem; }
h3 { margin: 0 0 0.3rem; }
ul, li { margin: 0; padding: 0; list-style: none; }

/* panel.css has the rest of a choice's look. */
.choice {
  grid-template-columns: 1.4rem 1fr 1rem;
  gap: 0.5rem;
  width: 100%;
  padding: 0.2rem 0.6rem;
  border: 1px solid transparent;
  font-size: 0.85rem;
}
.swatch { width: 100%; height: 0.8rem; }
