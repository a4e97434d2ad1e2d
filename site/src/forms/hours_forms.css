.week {
  display: grid;
  grid-template-columns: repeat(auto-fit, minmax(3.7rem, 1fr));
  gap: 0.4rem;
  width: 100%;
}

.week label { margin: 0; }
.week input { min-width: 0; padding-inline: 0.3rem; text-align: center; }
