.narrower { display: flex; flex-flow: row wrap; align-items: start; gap: .75rem; max-width: none; margin: 0 }
/* This lines the buttons up with the fields, below their labels. */
@media (width >= 48rem) { .narrower > .row { margin-top: 1.6rem } }
