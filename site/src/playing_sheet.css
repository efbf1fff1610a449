h2 { margin: 0 }
.approval { font-weight: 600 }
.sheet { display: flex; flex-wrap: wrap; gap: 0.75rem 0.5rem; direction: ltr }
.bar { padding-inline-start: 0.5rem; border-inline-start: 2px solid var(--muted-foreground); break-inside: avoid }
h3 { margin: 0 0 0.25rem; font: 600 0.8rem var(--font-sans) }
ol { display: flex; flex-wrap: wrap; gap: 4px; margin: 0; padding: 0; list-style: none }
li {
  display: grid; grid-template: 1.1rem auto auto / auto auto; justify-content: start; column-gap: 0.35rem;
  min-width: 2.9rem; margin: 0; padding: 0.2rem 0.5rem 0.3rem;
  border: 1px solid var(--border); border-radius: 6px; background: var(--card); break-inside: avoid;
}
li span { grid-area: 2 / 1 / 3 / 3; font-weight: 600 }
small { font-size: 0.7rem; color: var(--muted-foreground) }
.length { grid-area: 3 / 1 / 4 / 3; font-size: 0.8rem; color: inherit }
.rest, .held { border-style: dashed; background: none }
.rest { color: var(--muted-foreground) }
:is(.rest, .held) span { font-weight: 400 }
.replaced { border-color: var(--replaced); color: var(--replaced) }
.missing { border-color: var(--missing); color: var(--missing) }
.fate { color: inherit }
