.forecast { --gap: 0.6rem; outline: none; }
.offers { display: grid; gap: 0.35rem; }
h3 { margin: 0; }

.offer {
  display: flex;
  flex-wrap: wrap;
  align-items: center;
  justify-content: space-between;
  gap: 0.2rem 1rem;
  padding: 0.45rem 0.7rem;
  border: 1px solid var(--border);
  border-radius: var(--radius);
}

.offer:hover {
  border-color: var(--received);
  background: color-mix(in srgb, var(--received) 8%, transparent);
}
