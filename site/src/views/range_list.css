.ranges { padding-block: 0.6rem; }
h3 { margin: 0 0 0.3rem; font: 0.7rem var(--font-sans); letter-spacing: 0.06em; text-transform: uppercase; color: var(--muted-foreground); }
ul, li { margin: 0; padding: 0; list-style: none; }

button {
  display: grid;
  grid-template-columns: 1.4rem 1fr 1rem;
  align-items: center;
  gap: 0.5rem;
  width: 100%;
  padding: 0.2rem 0.6rem;
  border: 1px solid transparent;
  border-radius: var(--radius);
  font-size: 0.85rem;
  text-align: start;
}
button:hover { background: #ffffff0d; }
button[aria-current="true"] { border-color: var(--brass); background: #f2b04a1f; }
.swatch { width: 100%; height: 0.8rem; }

@media (forced-colors: active) {
  button[aria-current="true"] { border-color: Highlight; background: Highlight; }
}
