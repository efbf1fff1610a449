.shifts {
  display: grid; grid-auto-flow: column; grid-auto-columns: minmax(0, 1fr); gap: 2px; direction: ltr;
  margin: 0; padding: 0; list-style: none; font-size: 0.7rem; color: var(--muted-foreground);
}
li { display: flex; flex-direction: column; justify-content: end; align-items: center; gap: 2px; margin: 0 }
.bar { width: 100%; border-radius: 3px 3px 0 0; background: color-mix(in srgb, var(--muted-foreground) 30%, transparent) }
.chosen { border-radius: 4px; background: color-mix(in srgb, var(--bell) 22%, transparent); color: var(--foreground); font-weight: 700 }
.chosen .bar { background: var(--bell) }
.shift { white-space: nowrap }

/* A phone has room for only some of the labels. */
@media (width < 40rem) {
  .shifts { font-size: 0.6rem }
  li:not(.chosen):is(:not(:nth-child(4n + 1)), .chosen + li, :has(+ .chosen)) .shift { visibility: hidden }
}
@media print { .why { display: none } }
