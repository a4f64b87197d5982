@import "stet/look";

/* The build works out the page's colors from this one, which is the red of Mara soil. */
@palette { color: #b0491c; gray: warm }

:root {
  --font-heading: "Iowan Old Style", "Palatino Linotype", Palatino, Charter, Georgia, serif;
  --font-size: 0.9375rem;
  --radius: 0.6rem;
  --paper: light-dark(#faf5ec, var(--background));
  --going: light-dark(#3d6b35, #8fc482);
}

html, body { background: var(--paper) }
h1 { font-size: clamp(1.6rem, 4vw, 2.1rem) }
h1, h2, p, dd { overflow-wrap: anywhere }

.brand { flex: none; font-family: var(--font-heading); font-size: 1.15rem }
.brand img { width: 1.75rem; height: 1.75rem }
.account { flex-shrink: 1; min-width: 0; max-width: 18rem }
.own-name { overflow: hidden; text-overflow: ellipsis; white-space: nowrap }
form > p { margin-block: 0 }
.sheet { width: 100%; max-width: 40rem; margin-inline: auto }
.past { padding-top: 1.5rem }
table { --background: var(--paper) }
.scene { display: block; width: 100%; object-fit: cover }

/* The headline of the card that's just for the reader, whether they guide or offer. */
.verdict { display: grid; gap: 0.35rem }
.verdict > *, .verdict + form { margin: 0 }
.verdict h2 { font: 700 1.45rem/1.2 var(--font-heading) }
.verdict p { color: var(--muted-foreground) }
.verdict.good h2 { color: var(--going) }

.signed-out { visibility: hidden }
.sign-in { width: 100%; max-width: 24rem; margin-inline: auto }
.sign-in-again { width: 26rem; border: 0; background: none; box-shadow: none }
.sign-in-again[open] { display: grid; gap: 1rem }
.sign-in-again > .row { order: -1 }
.sign-in-again::backdrop { background: var(--paper) }
fieldset[name=code] { display: contents }

/* On a phone, the nav is at the bottom. */
@media (max-width: 40rem) {
  .toasts { --toasts-inset: auto 1rem 4.5rem auto }
}
