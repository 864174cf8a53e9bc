.verdict { display: grid; gap: .6rem; padding: clamp(1.25rem, 3vw, 2.25rem); border-radius: var(--radius); background: var(--wall); color: var(--on-wall); font-size: 1.05rem; overflow-wrap: anywhere; print-color-adjust: exact }
.eyebrow { color: var(--glow); font-size: .8rem; font-weight: 600; letter-spacing: .08em; text-transform: uppercase }
h2 { margin: 0; color: inherit; font-size: clamp(1.75rem, 4vw, 2.6rem); line-height: 1.1 }
ul { display: grid; gap: .35rem; padding-inline-start: 1.1rem; list-style: disc }
li { margin: 0 }
progress { max-width: 22rem; background: #f7f1e530 }
progress::-webkit-progress-value { background: var(--glow) }
progress::-moz-progress-bar { background: var(--glow) }
