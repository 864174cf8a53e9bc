.summaries { display: grid; grid-template-columns: repeat(auto-fill, minmax(min(28rem, 100%), 1fr)); grid-auto-flow: dense; gap: 1rem; margin-top: -1.25rem }
article { align-content: start; min-width: 0; break-inside: avoid }
.written { grid-column: 1 / -1 }
.question { flex: none; align-items: start }
h2 { font-size: 1.25rem }
.picks { display: grid; grid-template-columns: minmax(0, 2fr) minmax(9rem, 3fr) auto; gap: .55rem .75rem; align-items: center }
.picks dt { color: inherit; overflow-wrap: anywhere }
.picks dd { margin: 0 }
.count { min-width: 2ch; font-variant-numeric: tabular-nums; text-align: end }
