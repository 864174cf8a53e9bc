.keep-list label { display: flex; align-items: center; gap: .9rem; padding-block: .65rem; border-bottom: 1px solid var(--border); font-weight: normal; cursor: pointer }
.keep-list label:not(:has(:checked)) .question > span:last-child { color: var(--muted-foreground); text-decoration: line-through }
.keep-list small { white-space: nowrap }
.estimate { display: grid; gap: .5rem }
.estimate b { color: var(--stayed); font: 600 2.75rem / 1 var(--font-heading) }
