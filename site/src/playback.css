label { display: flex; align-items: center; align-self: center; gap: 0.5rem; margin-inline-start: 0.5rem; font-weight: 400; color: var(--muted-foreground) }
input { width: 8rem }
@media print { .playback { display: none } }
