.narrower { display: flex; flex-flow: row wrap; align-items: end; gap: .75rem; max-width: none }
