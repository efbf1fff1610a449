.octave { display: grid; grid-template: 4rem 2.25rem / repeat(21, minmax(0, 1fr)); isolation: isolate }

.key {
  grid-row: 1 / 3; grid-column-end: span 3;
  display: flex; align-items: end; justify-content: center;
  min-width: 0; height: auto; padding: 0 0 0.4rem;
  border: 1px solid #a89c8a; border-radius: 0 0 6px 6px; margin-inline-end: -1px;
  background: #fffdf8; color: #3b3024; font-size: 0.75rem; font-weight: 600; opacity: 1;
}
.key.black { grid-row: 1; grid-column-end: span 2; z-index: 1; background: #2e261d; color: #fffdf8; border-color: #2e261d }
.key:enabled:hover { filter: brightness(0.94) }
.key:enabled:active { filter: brightness(0.85) }

.key.bell { background: linear-gradient(#f6e2b3, #e7bd69); border-color: #a47526 }
.key.bell.black { background: linear-gradient(#8a5a17, #5f3c0c); border-color: #472c07 }
.key.no-bell { background: var(--background); color: var(--muted-foreground); border: 1px dashed var(--input); font-weight: 400 }
.key.no-bell.black { background: var(--muted) }
