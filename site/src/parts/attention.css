.attention {
  display: grid;
  gap: 0.5rem;
  max-height: 26rem;
  overflow: auto;
  list-style: none;
  padding: 0;
}

li {
  --tone: var(--received);
  display: flex;
  align-items: center;
  justify-content: space-between;
  gap: 0.5rem 1rem;
  margin: 0;
  padding: 0.6rem 0.8rem;
  border-radius: var(--radius);
  background: color-mix(in srgb, var(--tone) 10%, transparent);
}

li.grave { --tone: var(--over); }
button { flex: none; background: var(--card); border: 1px solid var(--border); }

@media (width < 40rem) {
  li { flex-direction: column; align-items: stretch; }
}
