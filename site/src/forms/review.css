.impacts { list-style: none; margin: 0.75rem 0; padding: 0; max-height: 58vh; overflow: auto; }
li { display: flex; gap: 0.8rem; padding-block: 0.7rem; border-top: 1px solid var(--border); }
.details { display: grid; flex: 1; gap: 0.1rem; min-width: 0; }
.details .row { row-gap: 0; }
.change { color: var(--muted-foreground); }

.cut {
  margin-top: 0.3rem;
  padding: 0.3rem 0.6rem;
  border-radius: var(--radius);
  background: color-mix(in srgb, var(--received) 15%, transparent);
}

footer { justify-content: flex-end; }
