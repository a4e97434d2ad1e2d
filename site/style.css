@import "stet/look";

@palette { color: #a8650f; gray: warm; buttons: ink }

:root {
  --font-heading: "Iowan Old Style", "Palatino Linotype", Palatino, Georgia, "Liberation Serif", serif;
  --radius: 6px;
  --received: light-dark(#b9741a, #e2a13f);
  --planned: light-dark(#7ba3c2, #5f8db3);
  --over: light-dark(#b3261e, #ff8a80);
  --over-soft: light-dark(#e58f88, #a8504a);
}

h1 { font-size: 2.1rem; font-weight: 500; letter-spacing: -0.01em; overflow-wrap: anywhere; }
h2 { font-family: var(--font-heading); font-size: 1.4rem; font-weight: 500; }
.brand { font-family: var(--font-heading); font-size: 1.25rem; }
.tools { --gap: 0.1rem; }

.badge.booked { background: light-dark(#e0ecf5, #1f3547); color: light-dark(#28536f, #a9cdea); }

.trial {
  margin: 0;
  display: flex;
  flex-wrap: wrap;
  align-items: center;
  gap: 0.4rem;
  color: var(--muted-foreground);
}

.trial input { width: 3.6rem; text-align: center; color: var(--foreground); }

/* These three kinds of light have the same colors in every meter, bar and legend. */
.received { background: var(--received); }
.planned { background: var(--planned); }

.assumed {
  background: repeating-linear-gradient(135deg, var(--hatching, var(--foreground)) 0 1.5px, transparent 1.5px 4.5px);
}

.spread { justify-content: space-between; }
.lines { display: inline-grid; line-height: 1.3; vertical-align: middle; }
.lines small:not(.warning) { color: var(--muted-foreground); }

dialog.editor { width: min(34rem, 100vw - 1rem); }
dialog.review { width: min(44rem, 100vw - 1rem); max-width: none; }
/* This one changes height as it's filled in, so its top stays put. */
dialog.broad { margin-top: 5vh; width: min(62rem, 100vw - 1rem); max-width: none; }
dialog.editor form { max-width: none; }

.pair {
  display: grid;
  grid-template-columns: repeat(2, minmax(0, 1fr));
  gap: 1rem 0.75rem;
  align-items: start;
}

.pair > label { margin: 0; }
