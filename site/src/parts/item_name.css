.item-name {
  display: inline-flex;
  align-items: center;
  gap: 0.75rem;
  min-width: 0;
  vertical-align: middle;
}

.item-words { display: grid; line-height: 1.3; overflow-wrap: anywhere; }
a { color: inherit; font-weight: 600; text-decoration: none; }
a:hover { text-decoration: underline; }
small { color: var(--muted-foreground); font-weight: 400; }

.emblem {
  flex: none;
  width: var(--emblem-size, 2.4rem);
  height: var(--emblem-size, 2.4rem);
  border-radius: 12%;
}

.pale { fill: hsl(var(--hue) 38% 86%); }
.middle { fill: hsl(var(--hue) 30% 62%); }
.deep { fill: hsl(var(--hue) 36% 34%); }
.gold { fill: #e6b450; }
.paper { fill: #fdf8ec; }
.stem { fill: none; stroke: #fdf8ec; stroke-width: 1.6; stroke-linecap: round; }
