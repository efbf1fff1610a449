form { max-width: none; gap: 0.5rem }
form > button { justify-self: end; align-self: end }
ol { display: grid; gap: 1rem; margin: 0; padding: 0; list-style: none }
li { display: grid; grid-template-columns: auto minmax(0, 1fr); gap: 0.75rem; margin: 0 }
.what { margin: 0; overflow-wrap: anywhere }
blockquote {
  width: fit-content; margin: 0.35rem 0 0; padding: 0.5rem 0.85rem;
  border: 1px solid var(--border); border-radius: 2px 12px 12px; background: var(--card); color: inherit;
}
@media print { .conversation { display: none } }
