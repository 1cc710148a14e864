header { display: flex; align-items: center; gap: 0.2rem 1rem; padding: 0.45rem 1rem; border-bottom: 1px solid var(--border); }
h1 { margin: 0; font-size: 1.45rem; color: var(--brass); white-space: nowrap; }
.score { margin-inline: auto; }
.tools { display: flex; }

/* app.css explains these sizes. */
@media (max-width: 50rem) {
  header { flex-wrap: wrap; padding-inline: 0.7rem; }
  h1 { flex: 1 1 0; max-width: max-content; overflow: hidden; font-size: 1.2rem; text-overflow: ellipsis; }
}

@media (max-width: 50rem) and (orientation: portrait), (width < calc(220px + 16rem)) {
  header { display: grid; grid-template: "title tools" "level score" / minmax(0, auto) auto; column-gap: 0; justify-content: space-between; }
  .level { grid-area: level; justify-content: start; justify-self: start; max-width: 100%; overflow: hidden; }
  .score { grid-area: score; margin-inline-end: 0; }
  .tools { grid-area: tools; justify-self: end; }
}

/* With large text, two rows may not be enough. */
@media (width < 18.25rem) {
  header { display: flex; }
  h1 { flex-basis: 5rem; }
  .level, .score { order: 1; }
}

/* A very short window needs the room for the map. */
@media (max-height: 21rem) {
  header { padding-block: 0.1rem; }
}
