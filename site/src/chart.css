.chart { display: grid; gap: 0.75rem; direction: ltr; print-color-adjust: exact }
.line { display: grid; grid-template-columns: auto minmax(0, 1fr); break-inside: avoid }
.line svg { display: block; overflow: visible }
.axis text { font-size: 10.5px; fill: var(--muted-foreground); text-anchor: end }

.lane { fill: var(--lane) }
.lane.no-bell { fill: var(--no-bell) }

.bar-line { stroke: var(--muted-foreground); stroke-width: 1 }

.column { fill: transparent }
.missing .column { fill: var(--missing); opacity: 0.12 }
.replaced .column { fill: var(--replaced); opacity: 0.12 }
g:hover .column, .sounding .column { fill: var(--bell); opacity: 0.35 }
g .original { fill: var(--card); stroke: var(--original); stroke-width: 1.25 }
.struck { fill: var(--bell) }
.held :is(.original, .struck) { opacity: 0.5 }
.number { font-size: 11px; font-weight: 700; text-anchor: middle }
.replaced .struck, .replaced .number { fill: var(--replaced) }
.replaced .struck { stroke: var(--replaced); stroke-width: 3 }
.replaced line { stroke: var(--replaced); stroke-width: 1.5; stroke-dasharray: 2 2 }
.missing .struck { fill: var(--card); stroke: var(--missing); stroke-width: 2.5 }
.missing .number { fill: var(--missing) }

.legend {
  display: flex; flex-wrap: wrap; gap: 0.25rem 1.25rem; margin: 0; padding: 0; list-style: none;
  font-size: 0.85rem; color: var(--muted-foreground); print-color-adjust: exact;
}
.legend li { display: flex; align-items: center; gap: 0.4rem; margin: 0 }
.swatch { width: 1.25rem; height: 0.7rem; border-radius: 3px }
.swatch.original { border: 1.5px solid var(--original) }
.swatch.kept { background: var(--bell) }
.swatch.replaced { background: var(--replaced) }
.swatch.missing { border: 2.5px solid var(--missing) }
.swatch.no-bell { background: var(--no-bell); border: 1px solid var(--border) }
