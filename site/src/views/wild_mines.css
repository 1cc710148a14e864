.new-mine, form { display: flex; flex-flow: row wrap; align-items: center; gap: 0.4rem; margin: 0; }
.new-mine button { display: grid; justify-items: center; gap: 0; padding: 0.2rem 0.45rem; line-height: 1.15; }
small { font-size: 0.7rem; color: var(--muted-foreground); }

form { flex: 1 1 13rem; }
label { font: inherit; }
input { flex: 1; width: 5rem; min-width: 0; }
p { flex-basis: 100%; margin: 0; font-size: 0.85rem; }
p:empty { display: none; }

@media (max-width: 25rem) {
  .new-mine span { flex-basis: 100%; }
}
