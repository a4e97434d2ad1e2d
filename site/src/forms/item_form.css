.opening { display: grid; grid-template-columns: minmax(0, 1fr) 5.5rem 3rem auto; gap: 0.5rem; }
