/* The margin has room for the labels of the vertical scale. */
figure { margin: 0; padding-left: calc(var(--digits) * 0.4rem); }

figcaption {
  margin: 0 0 0.7rem calc(var(--digits) * -0.4rem);
  color: var(--muted-foreground);
  font-variant-numeric: tabular-nums;
}

strong { color: var(--foreground); }

.plot {
  position: relative;
  height: var(--chart-height, 14rem);
  border-bottom: 1px solid var(--border);
  isolation: isolate;
}

svg { position: absolute; inset: 0; width: 100%; height: 100%; }
.past { fill: var(--received); }
.total { fill: var(--planned); }
.excess { fill: var(--over); }

.marked {
  position: absolute;
  inset-block: 0;
  background: color-mix(in srgb, var(--received) 11%, transparent);
}

.level {
  position: absolute;
  inset-inline: 0;
  border-bottom: 1px solid var(--border);
  pointer-events: none;
}

.level small {
  position: absolute;
  right: calc(100% + 0.35rem);
  translate: 0 -50%;
  font-size: 0.72rem;
  white-space: nowrap;
  color: var(--muted-foreground);
}

.limit {
  position: absolute;
  inset-inline: 0;
  border-bottom: 1.5px dashed var(--over);
  color: var(--over);
  text-align: end;
}

.limit small {
  padding: 0.1rem 0.3rem;
  border-radius: 3px;
  background: var(--background);
  color: inherit;
}
