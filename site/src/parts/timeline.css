.axis {
  position: relative;
  height: 1.4rem;
  overflow: hidden;
  font-size: 0.78rem;
  color: var(--muted-foreground);
}

.axis span { position: absolute; top: 0.15rem; padding-left: 0.2rem; }
.tick { left: min(var(--at), 100% - 2rem); }

.first-year, .last-year { position: absolute; inset-block: 0; container-type: inline-size; }
.last-year, .last-year span { right: 0; }

@container (width < 2.3rem) {
  .first-year span { display: none; }
}

/* The last tick's own label is in this box too. */
@container (width < 4.3rem) {
  .last-year span { display: none; }
}

.gridline {
  position: absolute;
  inset-block: 0;
  border-left: 1px solid var(--border);
  pointer-events: none;
}

.today { z-index: 1; border-left: 1.5px solid var(--foreground); }

.lane { position: relative; min-height: 1.6rem; isolation: isolate; }

.bar {
  position: absolute;
  top: calc(50% - 0.4rem);
  height: 0.8rem;
  min-width: 2px;
  border-radius: 2px;
}

.legend {
  display: flex;
  flex-wrap: wrap;
  gap: 0.2rem 1rem;
  margin: 0;
  font-size: 0.82rem;
  color: var(--muted-foreground);
}

.legend span { display: inline-flex; align-items: center; gap: 0.35rem; }
.legend i { width: 0.9rem; height: 0.7rem; }
.legend .today { width: 0; height: 0.9rem; }
