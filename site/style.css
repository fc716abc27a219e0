@import "stet/look";

@palette { color: #b4500f; gray: warm }

:root {
  --radius: 0.75rem;
  --font-size: 1rem;
  --font-heading: ui-rounded, "Arial Rounded MT Bold", var(--font-sans);
}

h1, h2, h3 { overflow-wrap: anywhere }
.list > li { align-items: center; gap: 0.5rem 0.75rem }
.list > li small { white-space: normal }
.account { text-decoration: none }
.zone-field { gap: 0.375rem }
.short-form { width: 100%; max-width: 30rem }
.long-form { width: 100%; max-width: 42rem }

/* On a phone, this keeps toasts clear of the tabs at the bottom. */
.toasts { --toasts-inset: auto 1rem 4.5rem auto }

.portrait {
  display: grid;
  flex: none;
  place-items: center;
  width: 3.5rem;
  height: 3.5rem;
  border-radius: 50%;
  color: var(--tone, var(--primary-text));
  background: color-mix(in oklab, currentColor 14%, var(--card));
}
.portrait svg { width: 58%; height: 58% }

/* How a meal stands */
.tone-good { --tone: var(--success); --tone-soft: var(--success-soft) }
.tone-busy { --tone: light-dark(#1d5aa8, #9cc4ff); --tone-soft: light-dark(#e7f0fd, #17283f) }
.tone-warning { --tone: var(--warning); --tone-soft: var(--warning-soft) }
.tone-bad { --tone: var(--destructive); --tone-soft: var(--destructive-soft) }
.tone-calm { --tone: var(--primary-text); --tone-soft: light-dark(#fdf3e1, #322618) }
.tone-quiet { --tone: var(--muted-foreground); --tone-soft: var(--secondary) }

.mark {
  display: grid;
  flex: none;
  place-items: center;
  width: 2rem;
  height: 2rem;
  border-radius: 50%;
  color: var(--tone);
  background: var(--tone-soft);
}
.amount.unserved { color: var(--muted-foreground); font-weight: 400; text-decoration: line-through }
.amount { flex: none; font-weight: 600; white-space: nowrap }

/* A meal's buttons have a line of their own. Its form may stay open after they've gone. */
.meals > li { flex-wrap: wrap }
.meals > li > footer { display: contents }
.meals > li > footer:has(> button) { display: flex; flex-wrap: wrap; gap: 0.5rem; width: 100%; padding-inline-start: 2.75rem }
.meals > li > footer > button { max-width: 100%; min-height: 2.25rem; white-space: normal; overflow-wrap: anywhere }

/* Where an allowance has gone */
.fill-meals { background: var(--success-mark) }
.fill-treats { background: light-dark(#8b5cd6, #b79af0) }
.fill-aside { background: repeating-linear-gradient(135deg, var(--input) 0 2px, var(--secondary) 2px 6px) }
.fill-left { background: light-dark(#efd3a3, #6b5230) }

.allowance-bar { display: flex; gap: 2px; height: 1rem; border-radius: 0.5rem; overflow: clip }
.legend {
  display: flex;
  flex-wrap: wrap;
  gap: 0.25rem 1rem;
  margin: 0.5rem 0 0;
  padding: 0;
  font-size: 0.875rem;
}
.legend li { display: flex; align-items: center; gap: 0.375rem; margin: 0 }
.legend span { width: 0.75rem; height: 0.75rem; border-radius: 0.25rem }

/* A day's notes take as many lines as they need. */
.days td:last-child { padding-block: 0.25rem; white-space: normal; overflow-wrap: anywhere }

/* The history's table has to fit a phone without scrolling sideways. */
@media (width < 34rem) {
  .days :is(th, td) { min-width: 0; padding-inline: 0.25rem; font-size: 0.8125rem }
  .days :is(th, td):last-child { padding-inline-start: 0.75rem }
}

/* Signing in */
.welcome {
  display: grid;
  grid-template-columns: repeat(auto-fit, minmax(min(20rem, 100%), 1fr));
  place-content: center;
  align-items: center;
  gap: 2rem 3rem;
  max-width: 58rem;
  min-height: 100dvh;
  margin-inline: auto;
  padding: 1.5rem;
}
.welcome h1 { font-size: clamp(2rem, 6vw, 3.25rem); line-height: 1.1 }
.welcome h1 + p { color: var(--muted-foreground); font-size: 1.125rem }
.sign-in { width: 100%; max-width: 24rem; margin-inline: auto }
.signed-out { visibility: hidden }
.sign-in-again { width: 26rem; border: 0; background: none; box-shadow: none }
.sign-in-again[open] { display: grid; gap: 1rem }
.sign-in-again > .row { order: -1 }
.sign-in-again::backdrop { background: var(--background) }
fieldset[name=code] { display: contents }
