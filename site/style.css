@import "stet/look";

/* The build works out the page's colors from this one. `stet doc PAGE-PARTS.look` has the other settings, and the classes. */
@palette { color: #8a5a17; gray: warm }


:root {
  --font-size: 15px;
  --font-heading: "Iowan Old Style", "Palatino Linotype", Palatino, Georgia, serif;

  /* The colors of the music, wherever it's drawn. */
  --original: light-dark(#3b64a3, #8fb2ea);
  --bell: light-dark(#c48a22, #dfae55);
  --replaced: light-dark(#0d7a68, #4fd1b8);
  --missing: light-dark(#c22f2f, #ff8b80);
  --lane: light-dark(#faf5ea, #2f2922);
  --no-bell: light-dark(#e3e1de, #100f0e);
}

h1, h2 { overflow-wrap: anywhere }
.sections { gap: 2.5rem }
.sections section { gap: 0.75rem }
.sections section > * { margin-block: 0 }
@media print { main :is(button, .button, .segmented) { display: none } }
@media (width < 30rem) { .changes :is(th, td) { white-space: normal } }
.as-typed { white-space: pre-wrap; overflow-wrap: anywhere }

.sign-in { width: 100%; max-width: 24rem; margin-inline: auto }
.sign-in button { width: 100% }
.signed-out { visibility: hidden }
.sign-in-again { width: 26rem; border: 0; background: none; box-shadow: none }
.sign-in-again[open] { display: grid; gap: 1rem }
.sign-in-again > .row { order: -1 }
.sign-in-again::backdrop { background: var(--background) }
