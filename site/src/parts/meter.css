.meter { display: inline-flex; align-items: center; gap: 0.5rem; vertical-align: middle; }

.meter.over {
  --received: var(--over);
  --planned: var(--over-soft);
  color: var(--over);
  font-weight: 600;
}

.track {
  display: flex;
  width: 6.5rem;
  height: 0.5rem;
  border-radius: 1rem;
  overflow: hidden;
  background: var(--border);
}

.percent { min-width: 2.6em; text-align: end; font-variant-numeric: tabular-nums; }
