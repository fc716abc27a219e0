.chart { display: grid; flex: 1; grid-auto-flow: column; grid-auto-columns: minmax(0, 4rem) }

button {
  display: grid;
  grid-template: auto minmax(10rem, 1fr) auto / minmax(0, 1fr);
  gap: 0.375rem;
  height: auto;
  min-width: 0;
  padding: 0.375rem 0;
  border-radius: 0.5rem;
  font-size: 0.75rem;
  text-align: center;
}
button:hover, button[aria-pressed=true] { background: var(--secondary) }

.bar { position: relative; display: flex; flex-direction: column-reverse; height: 100%; margin-inline: 18% }
.total { order: -1; font-weight: 600 }
.date { color: var(--muted-foreground) }
.limit { position: absolute; inset-inline: -20%; border-top: 2px solid var(--foreground) }
.legend .limit-key { height: 2px; background: var(--foreground) }
