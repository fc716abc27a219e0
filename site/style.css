@import "stet/look";

@palette { color: #b4500f; gray: warm }

:root {
  --radius: 0.75rem;
  --font-size: 1rem;
  --font-heading: ui-rounded, "Arial Rounded MT Bold", var(--font-sans);
}

h1, h2, h3 { overflow-wrap: anywhere }
.account { text-decoration: none }
.short-form { width: 100%; max-width: 30rem }
.long-form { width: 100%; max-width: 42rem }

.portrait {
  display: grid;
  flex: none;
  place-items: center;
  width: 3.5rem;
  height: 3.5rem;
  border-radius: 50%;
  color: var(--tone, var(--primary-text));
  background: color-mix(in oklab, currentColor 14%, var(--card));
}
.portrait svg { width: 58%; height: 58% }

/* Signing in */
.welcome {
  display: grid;
  grid-template-columns: repeat(auto-fit, minmax(min(20rem, 100%), 1fr));
  place-content: center;
  align-items: center;
  gap: 2rem 3rem;
  max-width: 58rem;
  min-height: 100dvh;
  margin-inline: auto;
  padding: 1.5rem;
}
.welcome h1 { font-size: clamp(2rem, 6vw, 3.25rem); line-height: 1.1 }
.welcome h1 + p { color: var(--muted-foreground); font-size: 1.125rem }
.sign-in { width: 100%; max-width: 24rem; margin-inline: auto }
.signed-out { visibility: hidden }
.sign-in-again { width: 26rem; border: 0; background: none; box-shadow: none }
.sign-in-again[open] { display: grid; gap: 1rem }
.sign-in-again > .row { order: -1 }
.sign-in-again::backdrop { background: var(--background) }
fieldset[name=code] { display: contents }
