/* The gallery's page is read at arm's length and answered by touch, so everything on it is large. */
.kiosk { display: flex; flex-direction: column; gap: 2rem; min-height: 100dvh; padding: clamp(1.25rem, 4vw, 2.5rem); background: var(--wall); color: var(--on-wall); font-size: clamp(1.1rem, 2vw, 1.4rem); overflow-wrap: anywhere }
.kiosk h1 { color: inherit; font-size: clamp(1.9rem, 4.6vw, 3.4rem); line-height: 1.12; text-wrap: balance; outline: none }
.kiosk a { color: inherit }
.kiosk small { font-size: .8em; color: inherit; opacity: .85 }
.kiosk button { height: auto; min-height: 3rem; padding: .5rem 1.4rem; border: 1px solid #f7f1e566; border-radius: 2rem; background: none; box-shadow: none; color: inherit; font-size: 1rem; white-space: normal; touch-action: manipulation }
.kiosk :is(button, textarea, a):focus-visible { outline: 3px solid var(--glow); outline-offset: 3px }
.kiosk button.go { padding: 1rem 2.75rem; border: 0; border-radius: 3rem; background: var(--glow); color: #2a1409; font-size: 1.15em; font-weight: 600 }
.kiosk > footer { display: flex; flex-wrap: wrap; justify-content: space-between; gap: .75rem }

.placard { display: grid; justify-items: center; gap: 1.75rem; max-width: 46rem; margin: auto; text-align: center }
.placard h1 { font-size: clamp(2.4rem, 6.5vw, 4.75rem) }
.placard p { white-space: pre-line }

.steps { display: grid; gap: .6rem; font-size: 1rem }
.steps div { display: flex; gap: .4rem }
.steps span { flex: 1; height: .35rem; border-radius: 1rem; background: #f7f1e530 }
.steps span.done { background: var(--glow) }

.asking { display: grid; gap: 2rem; width: min(54rem, 100%); margin: auto }
.asking .go { justify-self: end }
.asking textarea { min-height: 9rem; padding: 1rem 1.25rem; border-radius: .9rem; background: var(--on-wall); color: #22201c; font-size: 1.1em }
.asking textarea::placeholder { color: #6b655a }
.choices { display: grid; grid-template-columns: repeat(auto-fit, minmax(min(20rem, 100%), 1fr)); gap: .9rem }
.scale { display: grid; grid-auto-flow: column; grid-auto-columns: 1fr; gap: clamp(.4rem, 1.5vw, 1rem) }
.kiosk :is(.choices, .scale) button { min-height: clamp(3.5rem, 9vh, 5rem); border: 0; border-radius: .9rem; background: var(--on-wall); color: #22201c; font-size: 1.05em }
.kiosk .scale button { aspect-ratio: 1.2; min-height: 0; padding: 0; font: 600 2em var(--font-heading) }
/* There's no hover color, since a touch screen would leave it on the last visitor's choice. */
.kiosk :is(.choices, .scale) button:is(:active, [aria-busy=true]) { background: var(--glow) }
.scale-ends { display: flex; justify-content: space-between; gap: 2rem; margin-top: -1rem }
.scale-ends span:last-child { text-align: end }

.still-there { width: 46rem; border: 0; background: none; box-shadow: none; color: inherit; font-size: inherit }
.still-there::backdrop { background: var(--wall) }

.kiosk-status, .kiosk-status > div { order: -1; display: flex; flex-wrap: wrap; align-items: center; justify-content: center; gap: 1rem; font-size: 1rem }
