.plot {
  position: relative;
  height: 12rem;
  border-bottom: 1px solid var(--border);
  isolation: isolate;
}

.stretch {
  --hatching: var(--received);
  position: absolute;
  bottom: 0;
  min-width: 2px;
  border-top: 2px solid var(--received);
}

.stretch:not(.assumed) { background: color-mix(in srgb, var(--received) 45%, transparent); }

small {
  position: absolute;
  bottom: calc(100% + 3px);
  left: 50%;
  translate: -50%;
  font-weight: 600;
}
