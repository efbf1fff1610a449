.next-step {
  --tone: var(--muted-foreground);
  display: flex; flex-wrap: wrap; align-items: center; gap: 0.75rem 1rem; padding: 1rem 1.25rem;
  border-radius: var(--radius); border-inline-start: 4px solid var(--tone);
  background: color-mix(in srgb, var(--tone) 12%, var(--card)); color: var(--foreground);
}
.next-step.warning { --tone: var(--bell) }
.next-step.success { --tone: var(--replaced) }
.next-step > :global(svg) { width: 1.5rem; height: 1.5rem; color: var(--tone) }
p { flex: 1 1 14rem; max-width: none; margin: 0 }
.row:empty { display: none }
@media print { .next-step { display: none } }
