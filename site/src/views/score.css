.tally { display: flex; align-items: center; gap: 0.9rem; color: var(--muted-foreground); white-space: nowrap; }
.tally strong { color: var(--foreground); }
.tally svg { width: auto; height: 1.25rem; }
.pip { opacity: 0.2; transition: opacity 0.4s; }
.pip.found { opacity: 1; }

.notice { display: flex; align-items: center; justify-content: center; gap: 0.8rem; min-height: 3.6rem; padding: 0.4rem 1rem; color: var(--brass); }
.notice p { margin: 0; color: var(--foreground); }
.notice .hint { color: var(--brass); }
.notice :global(svg), .notice button { flex: none; }
.won { background: linear-gradient(90deg, #3a2414, #6b4416, #3a2414); }
.won strong { font: 700 1.15rem var(--font-heading); }
.won > .stars { font-size: 1.8rem; animation: celebrate 0.7s cubic-bezier(0.2, 1.8, 0.5, 1); }
.scores { display: block; font-size: 0.8rem; line-height: 1.25; color: var(--foreground); }

.stars { color: #ffffff30; line-height: 1; white-space: nowrap; }
.earned { color: #ffd23f; }

/* A theme gives every star the same color. */
@media (forced-colors: active) {
  .stars > :not(.earned) { visibility: hidden; }
}

@keyframes celebrate { from { scale: 0; } }

/* app.css explains these sizes. */
@media (max-width: 66rem) {
  .tally { display: grid; gap: 0; font-size: 0.8rem; line-height: 1.3; text-align: end; }
  .tally svg { display: none; }
  .notice, .won strong { font-size: 0.85rem; }
  .won > .stars { font-size: 1.3rem; }

  /* The ending, or a wild mine's win, has too much for one row of a small screen. */
  .notice:has(.scores) { padding-block: 0.25rem; line-height: 1.25; }
  .won:has(.offer) { flex-wrap: wrap; gap: 0.15rem 0.6rem; padding: 0.25rem 0.5rem; line-height: 1.25; text-align: center; }
  .more { flex: 1 1 9rem; }
  .offer { min-height: 1.75rem; padding-block: 0; font-size: 0.8rem; }
}

@media (max-width: 42rem) and (orientation: landscape), (width < 18.25rem) {
  .notice { padding-inline: 0.5rem; }
  .won { flex-wrap: wrap; gap: 0.3rem 0.6rem; text-align: center; }
}

/* A very short window needs the room for the map. */
@media (max-height: 21rem) {
  .notice { min-height: 0; padding-block: 0.15rem; line-height: 1.25; }
}
