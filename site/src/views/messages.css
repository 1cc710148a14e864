/* They lie over the top of the map, so they move no control, and stop short of the zoom buttons. */
.messages { position: absolute; inset: 0.4rem 0.4rem 2.9rem; display: flex; flex-direction: column; align-items: center; gap: 0.2rem; overflow-y: auto; pointer-events: none; }
[role="alert"] {
  display: flex;
  align-items: center;
  min-height: 2.5rem;
  border: 1px solid var(--brass);
  border-radius: var(--radius);
  background: var(--card);
  pointer-events: auto;
}
.bad-link { flex: none; }
p { align-self: stretch; align-content: center; margin: 0; padding: 0.3rem 0 0.3rem 0.7rem; overflow-y: auto; font-size: 0.85rem; line-height: 1.3; }
button { flex: none; }
