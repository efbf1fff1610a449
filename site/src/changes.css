.missing { color: var(--missing) }
.replaced { color: var(--replaced) }
select { width: 100%; min-width: 7rem }
