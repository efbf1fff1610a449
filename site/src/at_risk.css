.at-risk { --gap: 0.5rem; overflow-wrap: anywhere }
.at-risk > * { margin-block: 0 }
