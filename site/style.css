@import "stet/look";

/* The blue of a passport's cover, on the warm gray of paper. */
@palette { color: #24508f; gray: warm }

:root {
  --font-size: 16px;
  --font-heading: "Iowan Old Style", "Palatino Linotype", Charter, Georgia, serif;
  --paper: light-dark(#faf7f1, #1d1b18);
  --covered: light-dark(#1c6b45, #7fd6a6);
  --gap-color: light-dark(#96500a, #f2bb6b);
}

/* Each proof keeps its color on every screen. */
.proof-identity { --proof: light-dark(#24508f, #9dbff2) }
.proof-address { --proof: light-dark(#0e6a70, #7fd4d9) }
.proof-income { --proof: light-dark(#7a3b8f, #d9aeea) }
.badge[class*="proof-"] {
  color: var(--proof);
  background: color-mix(in srgb, var(--proof) 12%, transparent);
}

.brand { font-family: var(--font-heading) }
.me { color: inherit; text-decoration: none; --gap: 0.5rem }
.short-form { max-width: 28rem }

/* A screen's work, with a narrower column beside it if there's room. */
.with-aside { display: grid; gap: 2rem; grid-template-columns: minmax(0, 1fr); align-items: start }
@media (min-width: 60rem) {
  .with-aside { grid-template-columns: minmax(0, 1fr) 24rem; gap: 2.5rem }
}

.back a { display: inline-flex; align-items: center; gap: 0.375rem; text-decoration: none }
.proof-badges { display: inline-flex; flex-wrap: wrap; gap: 0.25rem }

/* A checkbox or a radio button that's drawn as a tile. */
.choices { display: grid; gap: 0.5rem; grid-template-columns: repeat(auto-fill, minmax(min(100%, 17rem), 1fr)) }
.choices.three { grid-template-columns: repeat(auto-fit, minmax(9rem, 1fr)) }
label.choice {
  display: flex;
  align-items: center;
  gap: 0.75rem;
  width: auto;
  padding: 0.75rem 0.875rem;
  border: 1px solid var(--border);
  border-radius: var(--radius);
  background: var(--card);
  cursor: pointer;
}
label.choice:hover { border-color: var(--primary) }
label.choice:has(:checked) {
  border-color: var(--proof, var(--primary));
  background: color-mix(in srgb, var(--proof, var(--primary)) 7%, var(--card));
}
label.choice > input { flex: none; margin: 0 }
label.choice > svg { flex: none; color: var(--proof) }

.history { display: grid; gap: 1rem; margin: 0; padding: 0; list-style: none }
.history li { display: grid; gap: 0.25rem; padding-inline-start: 1rem; border-inline-start: 3px solid var(--border) }
.history li:first-child { border-color: var(--primary) }

/* Signing in */
.sign-in { width: 100%; max-width: 24rem; margin-inline: auto }
.signed-out { visibility: hidden }
.sign-in-again { width: 26rem; border: 0; background: none; box-shadow: none }
.sign-in-again[open] { display: grid; gap: 1rem }
.sign-in-again > .row { order: -1 }
.sign-in-again::backdrop { background: var(--background) }
fieldset[name=code] { display: contents }
