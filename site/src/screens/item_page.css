.titled { --emblem-size: 4.2rem; --gap: 1rem; flex-wrap: nowrap; }
.titled hgroup { margin: 0; }
.exposure { --gap: 1rem; }
.ready p { margin: 0; }
.next { font-family: var(--font-heading); font-size: 1.3rem; }
