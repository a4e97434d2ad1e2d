.weeks {
  display: grid;
  grid-template-columns: repeat(auto-fit, minmax(min(26rem, 100%), 1fr));
  gap: 1rem;
}

.weekdays {
  display: grid;
  grid-template-columns: repeat(7, minmax(0, 1fr));
  gap: 0.4rem;
  align-items: end;
}

.weekday { display: grid; gap: 0.2rem; justify-items: center; white-space: nowrap; }
.received { width: min(100%, 4rem); border-radius: 4px 4px 0 0; }
