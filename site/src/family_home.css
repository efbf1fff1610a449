.tunes {
  display: grid; grid-template-columns: repeat(auto-fill, minmax(min(18rem, 100%), 1fr)); gap: 1rem;
  padding: 0; list-style: none;
}
.tunes li { display: grid; margin: 0 }
.card { display: flex; flex-direction: column; align-items: start; gap: 0.4rem; color: inherit; text-decoration: none }
.card:hover { border-color: var(--bell) }
.card p { flex: 1; margin: 0 0 0.4rem; overflow-wrap: anywhere }
.card h2 { margin: 0 }
.card svg { width: 100%; padding: 0.75rem; margin-bottom: 0.5rem; border-radius: var(--radius); background: var(--lane); fill: var(--bell) }
