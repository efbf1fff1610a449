.welcome { display: grid; min-height: 100dvh }
@media (width >= 52rem) { .welcome { grid-template-columns: 1.15fr 1fr } }

.pitch {
  display: grid; align-content: center; gap: 1.25rem; padding: clamp(1.5rem, 6vw, 6rem);
  background: linear-gradient(160deg, #1b2540, #33294a 70%, #5a3a45); color: #f6eedd;
}
.pitch > * { max-width: 30rem; margin: 0 }
h1 { font-size: clamp(2rem, 4vw, 3rem); line-height: 1.1; color: inherit }
p { font-size: 1.15rem }
ol { display: grid; gap: 0.6rem; padding-inline-start: 1.25rem; color: #ddd3c4 }
strong, li::marker { color: #efc877 }

svg { width: 100%; fill: #e2b258 }
.beam { fill: #94703a }
.absent { fill: none; stroke: #e2b258; stroke-width: 2.5; stroke-dasharray: 6 6 }

.door { display: grid; align-content: center; padding: 1.5rem }
