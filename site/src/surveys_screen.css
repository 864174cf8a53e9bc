.survey-cards { display: grid; grid-template-columns: repeat(auto-fill, minmax(min(19rem, 100%), 1fr)); gap: 1rem; padding: 0; list-style: none }
.survey-card { position: relative; display: flex; flex-direction: column; gap: .75rem; margin: 0; overflow-wrap: anywhere }
.survey-card:hover { border-color: var(--primary) }
.survey-card h2 a { color: inherit; text-decoration: none }
.survey-card h2 a::after { content: ""; position: absolute; inset: 0 }
.outcome { display: grid; gap: .3rem; margin-top: auto; padding-top: .75rem; border-top: 1px solid var(--border) }
