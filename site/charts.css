/* Charts are green unless they're about leaving. */
.bar, .column-chart { --ink: var(--stayed) }
.leaving { --ink: var(--left) }

.bar { display: flex; align-items: center; gap: .6rem; min-width: 9rem }
.bar b { width: 2.9rem; font-weight: 600; font-variant-numeric: tabular-nums; text-align: end }
.bar-track { flex: 1; height: .8rem; border-radius: .2rem; background: var(--track) }
/* A rate's bar isn't out of 100%, so it has no track to suggest that. */
.leaving .bar-track { background: none }
.bar-track span { display: block; height: 100%; border-radius: inherit; background: var(--ink); transition: width .4s }
@media (width >= 60rem) { .question-rates .bar { width: 24rem; margin-inline-start: auto } }

.column-chart { display: grid; grid-auto-flow: column; grid-auto-columns: minmax(3rem, 1fr); padding: 0; overflow-x: auto; list-style: none; text-align: center }
.column-chart li { display: grid; align-content: start; margin: 0 }
.column-chart li > div { display: flex; align-items: end; justify-content: center; height: 12rem; margin-bottom: .4rem; padding-top: 1.6rem; border-bottom: 1px solid var(--border) }
.column-chart li span { position: relative; width: min(70%, 6rem); border-radius: .25rem .25rem 0 0; background: var(--ink); transition: height .4s }
.column-chart b { position: absolute; inset: auto -1rem 100%; padding-bottom: .15rem; font-weight: 600 }
.axis-label { width: fit-content; margin: -.5rem auto 0; color: var(--muted-foreground); font-size: .875rem }
.column-chart small { padding-inline: .2rem; color: var(--muted-foreground) }

.rate-grid th:not(:first-child) { text-align: center }
.rate-grid td:first-child { min-width: 15rem }
.rate-grid td.heat-cell { padding: 2px }
.heat { position: relative; display: grid; min-width: 4.75rem; padding: .4rem; text-align: center; isolation: isolate }
.heat i { position: absolute; inset: 0; z-index: -1; border-radius: .25rem; background: light-dark(#e8825f, #9c3f23) }
.heat b { font-weight: 600 }
.heat small { color: inherit; font-size: .72rem }

/* On a phone the grid's rows go by their letters alone, so that more positions fit. */
@media (width < 40rem) {
  .rate-grid td:first-child { min-width: 0 }
  .rate-grid .question > span:last-child { display: none }
  .heat { min-width: 3rem; padding-inline: 0 }
}

.bar-track span, .column-chart li span, .heat i { print-color-adjust: exact }
