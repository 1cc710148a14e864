/* It lies over the top of the map, so it moves no control, and stops short of the zoom buttons. */
.damage {
  position: absolute;
  inset: 0.4rem 0.4rem auto;
  display: flex;
  align-items: center;
  width: fit-content;
  margin-inline: auto;
  border: 1px solid var(--brass);
  border-radius: var(--radius);
  background: var(--card);
}
p { max-height: calc(100cqh - 3.5rem); margin: 0; padding: 0.3rem 0 0.3rem 0.7rem; overflow-y: auto; font-size: 0.85rem; line-height: 1.3; }
button { flex: none; }
