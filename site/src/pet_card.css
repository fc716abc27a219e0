.pet { gap: 0; padding: 0; overflow: clip }
.pet > *, .words > * { margin: 0 }

.banner {
  display: flex;
  flex-wrap: wrap;
  align-items: center;
  gap: 1rem;
  padding: clamp(1rem, 3vw, 1.5rem);
  background: var(--tone-soft);
}
.words { flex: 1000 1 12rem; min-width: 0; overflow-wrap: anywhere }
.words h2 { font-size: 1rem; font-weight: 500 }
.headline {
  color: var(--tone);
  font: 700 clamp(1.5rem, 4vw, 2rem) / 1.25 var(--font-heading);
}
.detail { color: var(--muted-foreground) }

.body {
  display: grid;
  grid-template-columns: repeat(auto-fit, minmax(min(20rem, 100%), 1fr));
  align-items: start;
  gap: 1.25rem 3rem;
  padding: clamp(1rem, 3vw, 1.5rem);
}

.figures { display: grid; grid-template-columns: 1fr 1fr; gap: 1rem; overflow-wrap: anywhere }
.figures dt { font-weight: 600; color: var(--foreground) }
.figures dd { margin: 0 }
.figures dd + dd { font-size: 0.875rem }
.figures strong { font: 700 2.5rem / 1.2 var(--font-heading) }

.instructions {
  padding: 0.75rem 1rem;
  border-radius: var(--radius);
  background: var(--muted);
  white-space: pre-line;
  overflow-wrap: anywhere;
}
