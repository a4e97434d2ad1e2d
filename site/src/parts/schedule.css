.schedule { --emblem-size: 2rem; container-type: inline-size; }

.line {
  display: grid;
  grid-template: "name days meter" / 13.5rem minmax(0, 1fr) 9.5rem;
  gap: 0 1rem;
  align-items: center;
  border-bottom: 1px solid var(--border);
}

.line:not(.heading) { min-height: 2.7rem; }
.days { grid-area: days; display: grid; align-self: stretch; }
.used { grid-area: meter; color: var(--muted-foreground); }
.key { margin-top: 0.7rem; }

@container (width < 44rem) {
  .line { grid-template: "name meter" "days days" / minmax(0, 1fr) auto; padding-top: 0.5rem; }
}
