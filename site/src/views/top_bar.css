header { display: flex; align-items: center; gap: 0.2rem 1rem; padding: 0.45rem 1rem; border-bottom: 1px solid var(--border); }
h1 { margin: 0; font-size: 1.45rem; color: var(--brass); white-space: nowrap; }
.score { margin-inline: auto; }
.tools { display: flex; }

@media (max-width: 50rem) {
  header { padding-inline: 0.7rem; }
  h1 { overflow: hidden; font-size: 1.2rem; text-overflow: ellipsis; }
}

@media (max-width: 50rem) and (orientation: portrait) {
  header { display: grid; grid-template: "title tools" "level score" / auto auto; column-gap: 0; justify-content: space-between; }
  .level { grid-area: level; justify-self: start; }
  .score { grid-area: score; margin-inline-end: 0; }
  .tools { grid-area: tools; justify-self: end; }
}
