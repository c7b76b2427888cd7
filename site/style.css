@import "stet/look";

/* The blue of a passport's cover, on the warm gray of paper. */
@palette { color: #24508f; gray: warm }

:root {
  --font-size: 16px;
  --font-heading: "Iowan Old Style", "Palatino Linotype", Charter, Georgia, serif;
  --paper: light-dark(#faf7f1, #1d1b18);
  --covered: light-dark(#1c6b45, #7fd6a6);
  --gap-color: light-dark(#96500a, #f2bb6b);
}

/* Each proof keeps its color on every screen. */
.proof-identity { --proof: light-dark(#24508f, #9dbff2) }
.proof-address { --proof: light-dark(#0e6a70, #7fd4d9) }
.proof-income { --proof: light-dark(#7a3b8f, #d9aeea) }
.badge[class*="proof-"] {
  color: var(--proof);
  background: color-mix(in srgb, var(--proof) 12%, transparent);
}

/* Headings and the brand */
h2 { font-family: var(--font-heading); font-size: 1.25rem }
.brand { font-family: var(--font-heading) }
main .brand {
  display: flex;
  align-items: center;
  gap: 0.5rem;
  color: inherit;
  font-size: 1.2rem;
  font-weight: 700;
  text-decoration: none;
}
main .brand svg {
  box-sizing: content-box;
  padding: 0.35rem;
  border-radius: 6px;
  color: var(--primary-foreground);
  background: var(--primary);
}
.me { color: inherit; text-decoration: none; --gap: 0.5rem }

/* The parts of any screen */
main > hgroup, main > .alert { margin-bottom: 1.5rem }
main > .alert { max-width: none }
.alert, .verdict { overflow-wrap: anywhere }
[role=tablist] { flex-wrap: wrap; row-gap: 0 }
.back + * { margin-top: 0.5rem }
.back a { display: inline-flex; align-items: center; gap: 0.375rem; text-decoration: none }
.proof-badges { display: inline-flex; flex-wrap: wrap; gap: 0.25rem }
.tight { --gap: 0.375rem }

/* Forms */
.with-aside form { max-width: none }
.short-form { max-width: 28rem }
form > p { margin: 0 }
form [role=combobox] { width: 100%; max-width: none }
.multi-select .field-error { flex-basis: 100%; margin: 0; padding: 0 0.5rem 0.25rem }

/* What's saved in one of a type's pickers (`Theirs`, in type_fields.stet). It's always drawn, but is
   only news once someone else has changed it. Stet then puts its notice of that just before this
   line, so the line is hidden unless it follows one. */
.theirs { margin: 0.375rem 0 0; font-size: 0.9rem; font-weight: 600; overflow-wrap: anywhere }
.theirs:not(.field-error + *) { display: none }

/* A screen's work, with a narrower column beside it if there's room. */
.with-aside { display: grid; gap: 2rem; grid-template-columns: minmax(0, 1fr); align-items: start }
@media (min-width: 60rem) {
  .with-aside { grid-template-columns: minmax(0, 1fr) 24rem; gap: 2.5rem }
  .with-aside.first { grid-template-columns: 24rem minmax(0, 1fr) }
}

/* A checkbox or a radio button that's drawn as a tile. */
.choices {
  display: grid;
  gap: 0.5rem;
  grid-template-columns: repeat(auto-fill, minmax(min(100%, 17rem), 1fr));
}
.choices.three { grid-template-columns: repeat(auto-fit, minmax(9rem, 1fr)) }
label.choice {
  display: flex;
  align-items: center;
  gap: 0.75rem;
  width: auto;
  padding: 0.75rem 0.875rem;
  border: 1px solid var(--border);
  border-radius: var(--radius);
  background: var(--card);
  cursor: pointer;
}
label.choice:hover { border-color: var(--primary) }
label.choice:has(:checked) {
  border-color: var(--proof, var(--primary));
  background: color-mix(in srgb, var(--proof, var(--primary)) 7%, var(--card));
}
label.choice > input { flex: none; margin: 0 }
label.choice > svg { flex: none; color: var(--proof) }

/* The past rulings on a kind or a type */
.history { display: grid; gap: 1rem; margin: 0; padding: 0; list-style: none }
.history li {
  display: grid;
  gap: 0.25rem;
  padding-inline-start: 1rem;
  border-inline-start: 3px solid var(--border);
}
.history p { margin: 0 }
.history li:first-child { border-color: var(--primary) }

/* The checklist */
.roomy { --gap: 2rem }
.roomy > * { --gap: 0.75rem }
.roomy legend { margin-bottom: 0.5rem; font: 600 1.25rem var(--font-heading) }
label.choice:has(.described) { align-items: start }
label.choice:has(.described) > input { margin-top: 0.2rem }
.described { display: grid; gap: 0.2rem; min-width: 0; font-weight: 400; overflow-wrap: anywhere }
.described b { font-weight: 600 }
.accounts > .alert { max-width: none }
.tile { display: grid; grid-template: 1fr / minmax(0, 1fr) }
.tile:has(.how-many) > .choice { border-end-start-radius: 0; border-end-end-radius: 0 }
label.how-many {
  display: flex;
  align-items: center;
  justify-content: space-between;
  gap: 0.5rem;
  padding: 0.5rem 0.875rem;
  border: 1px solid var(--primary);
  border-top: 0;
  border-radius: 0 0 var(--radius) var(--radius);
  font-size: 0.875rem;
}
.how-many select { flex: none; width: auto; min-width: 0 }

/* A described document */
.description { display: grid; gap: 0.625rem; overflow-wrap: anywhere }
.description > * { margin: 0 }
.description > header { justify-content: space-between }
.written { white-space: pre-line; unicode-bidi: plaintext }
.verdict { padding: 0.625rem 0.875rem; border-radius: var(--radius); background: var(--muted) }

/* The answer, proof by proof */
.answer, #answer { background: var(--paper); --gap: 1rem }
.answer > hgroup > h2 { font-size: 1.4rem }
.answer > hgroup { overflow-wrap: anywhere }
.complete { color: var(--covered) }
.answers { display: grid; gap: 1rem; margin: 0; padding: 0; list-style: none }
.answers > li {
  display: grid;
  grid-template-columns: auto minmax(0, 1fr);
  gap: 0.875rem;
  overflow-wrap: anywhere;
}
.answers h3 {
  color: var(--proof);
  font: 600 0.75rem/1.4 var(--font-sans);
  letter-spacing: 0.06em;
  text-transform: uppercase;
}
.answers p { margin: 0 }
.answers .muted, .answer > .muted, .answer > .verdict { font-size: 0.875rem }
.outcome { display: flex; align-items: center; gap: 0.375rem; font-weight: 600 }
.outcome svg { flex: none; order: 1; color: var(--covered) }
.gap .outcome { color: var(--gap-color) }
.seal {
  display: grid;
  place-items: center;
  width: 2.5rem;
  height: 2.5rem;
  border: 2px solid var(--proof);
  border-radius: 50%;
  color: var(--card);
  background: var(--proof);
  transition: background 0.2s, color 0.2s;
  print-color-adjust: exact;
}
.seals { display: inline-flex; gap: 0.25rem; vertical-align: middle }
.seals .seal { width: 1.875rem; height: 1.875rem }
.seals svg { width: 1rem; height: 1rem }
.seal.gap { border-style: dashed; color: var(--proof); background: none }
.answers .remedy, .answers details { margin-top: 0.5rem; font-size: 0.9rem }
.answers details { padding: 0; border: 0 }
.answers summary { padding: 0.125rem 0; color: var(--primary-text) }
.names {
  display: flex;
  flex-wrap: wrap;
  gap: 0.25rem;
  margin: 0.375rem 0 0;
  padding: 0;
  list-style: none;
}
.names li {
  margin: 0;
  padding: 0.05rem 0.5rem;
  border: 1px solid var(--border);
  border-radius: 1rem;
  background: var(--card);
}
.with-conditions {
  margin: 0.375rem 0 0.875rem;
  padding-inline-start: 1.1rem;
  columns: 15rem;
  list-style: disc;
}
.with-conditions li { margin: 0 0 0.25rem; font-weight: 600; break-inside: avoid }
.with-conditions small {
  display: block;
  color: var(--muted-foreground);
  font-size: 0.85rem;
  font-weight: 400;
}
.other-account {
  padding: 0.875rem;
  border: 1px solid var(--covered);
  border-radius: var(--radius);
  background: var(--card);
  overflow-wrap: anywhere;
  break-inside: avoid;
  --gap: 0.625rem;
}
.its-name, .its-papers { --gap: 0.625rem }
.its-name > h3 { color: var(--covered); font-size: 1rem }
.its-papers > .verdict { font-size: 0.875rem }
.its-name > button { height: auto; white-space: normal }
.other-account .answers { gap: 0.5rem }
.other-account .seal { width: 1.875rem; height: 1.875rem }
.other-account .seal svg { width: 1rem; height: 1rem }
.next-step { padding-top: 1rem; border-top: 1px solid var(--border); --gap: 0.625rem }
.next-step p { margin: 0 }

/* Beside the checklist the answer stays in view. Below it, a tally that does leads there. */
.tally {
  position: sticky;
  bottom: 4.5rem;
  display: flex;
  align-items: center;
  gap: 0.375rem;
  width: fit-content;
  margin-inline: auto;
  padding: 0.375rem 1rem 0.375rem 0.375rem;
  border: 1px solid var(--border);
  border-radius: 2rem;
  background: var(--card);
  box-shadow: 0 4px 16px #0003;
  font-weight: 600;
  text-decoration: none;
}
.tally .seal { width: 2rem; height: 2rem }
#answer, #unlisted { scroll-margin-top: 4.5rem }
@media (min-width: 60rem) {
  .tally { display: none }
  #answer { position: sticky; top: 5rem; max-height: calc(100dvh - 8rem) }
  #answer > .answer { margin: -1rem; padding: 1rem; overflow-y: auto }

  /* However long the answer is, the first other account's name and button wait at its foot. They
     couldn't leave a section that had a box, so its two halves draw that between them. */
  #answer .other-account { display: contents }
  #answer .other-account > * { padding: 0.875rem; border: inherit; background: inherit }
  #answer .other-account > .its-name {
    padding-bottom: 0.625rem;
    border-bottom: 0;
    border-radius: var(--radius) var(--radius) 0 0;
  }
  #answer .other-account > .its-papers {
    margin-top: -1rem;
    padding-top: 0;
    border-top: 0;
    border-radius: 0 0 var(--radius) var(--radius);
  }
  #answer .other-account:first-of-type > .its-name {
    position: sticky;
    bottom: -1rem;
    box-shadow: 0 -0.5rem 0.5rem var(--paper);
  }
}

/* A list that has been sent */
.letter {
  display: grid;
  gap: 1.5rem;
  padding: clamp(1.25rem, 4vw, 2.75rem);
  border: 1px solid var(--border);
  border-top: 5px solid var(--primary);
  border-radius: 3px;
  background: var(--card);
  box-shadow: 0 2px 12px #0001;
  overflow-wrap: anywhere;
}
.letter > * { margin: 0 }
.letter > header {
  display: flex;
  flex-wrap: wrap;
  align-items: center;
  justify-content: space-between;
  gap: 1rem;
}
.letter h2 { font-size: 1.9rem }
.letter .answers > li { padding-top: 1rem; border-top: 1px solid var(--border) }
.letter .outcome { font-size: 1.15rem }
.letter > footer { color: var(--muted-foreground); font-size: 0.875rem }
.stamp {
  padding: 0.35rem 0.75rem;
  border: 4px double;
  border-radius: 6px;
  color: var(--gap-color);
  font-size: 0.8rem;
  font-weight: 700;
  letter-spacing: 0.08em;
  text-transform: uppercase;
  rotate: -4deg;
}
.stamp.complete { color: var(--covered) }
.letter-dialog { width: 46rem; max-width: calc(100vw - 2rem) }
.sent-list small { white-space: normal }
.list a[aria-current] { color: inherit; font-weight: 600; text-decoration: none }

@media print {
  .screen-only, .tally, .shell > header > .row { display: none !important }
  .with-aside { display: block }
  .letter { border: 0; box-shadow: none; padding: 0.5rem }

  /* The look only makes what's behind a dialog invisible, which prints as blank sheets. */
  :has(dialog[open]) > :not(dialog[open], :has(dialog[open])) { display: none !important }
  :has(dialog[open]) { min-height: 0; margin-block: 0; padding-block: 0 }
}

/* The welcome page, and signing in */
.welcome {
  display: grid;
  gap: 2rem 5rem;
  max-width: 68rem;
  margin-inline: auto;
  padding: clamp(1.25rem, 5vw, 3.5rem) 1.25rem;
}
.welcome h1 { margin-top: 1rem; font-size: clamp(2rem, 5vw, 3.1rem); line-height: 1.1 }
.lead { color: var(--muted-foreground); font-size: 1.15rem }
.steps { display: grid; gap: 0.5rem; margin: 0 0 0.75rem; padding-inline-start: 1.4rem }
.steps li::marker { color: var(--primary-text); font-weight: 700 }
@media (min-width: 60rem) {
  .welcome { grid-template-columns: minmax(0, 1fr) 24rem; row-gap: 1rem }
  .welcome > .sign-in { grid-area: 1 / 2 / 3; align-self: center }
}
.sign-in button { width: 100% }
.sign-in { width: 100%; max-width: 24rem; margin-inline: auto }
.signed-out { visibility: hidden }
.sign-in-again { width: 26rem; border: 0; background: none; box-shadow: none }
.sign-in-again[open] { display: grid; gap: 1rem }
.sign-in-again > .row { order: -1 }
.sign-in-again::backdrop { background: var(--background) }
fieldset[name=code] { display: contents }
