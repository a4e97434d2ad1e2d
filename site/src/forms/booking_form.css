.booking {
  --chart-height: 7.5rem;
  display: grid;
  grid-template-columns: 20rem minmax(0, 1fr);
  gap: 1.25rem 2rem;
  align-items: start;
  min-height: 22rem;
}

@media (width < 52rem) {
  .booking { grid-template-columns: minmax(0, 1fr); }
}
