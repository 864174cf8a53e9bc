@import "stet/look";
@import "./charts.css";
@import "./kiosk.css";

/* The page's colors are worked out from this one, the deep green of a picture gallery's walls. */
@palette { color: #1f5c55; gray: warm }

:root {
  --font-heading: "Iowan Old Style", "Palatino Linotype", Palatino, Georgia, "Liberation Serif", serif;
  --wall: #173f3b;
  --on-wall: #f7f1e5;
  --glow: #f2a77f;
  /* Terracotta always means walking away, and green means staying. */
  --left: light-dark(#b9472a, #ee8a68);
  --stayed: light-dark(#2f7d73, #63b8ab);
  --track: light-dark(#ece7df, #33302c);
}

h1 { font-size: 2rem }
h2 { font-family: var(--font-heading); font-size: 1.4rem }
.brand { font-family: var(--font-heading); font-size: 1.15rem }
.account-link { display: flex; text-decoration: none }
.small-form { max-width: 30rem }

/* Signing in */
.foyer { display: grid; grid-template-columns: 1fr 1fr; min-height: 100dvh }
.foyer > aside { display: grid; align-content: center; gap: 1rem; padding: 8%  12%; background: var(--wall); color: var(--on-wall); font-size: 1.15rem }
.foyer > aside svg { width: 3rem; height: 3rem; color: var(--glow) }
.foyer-name { font: 600 clamp(2rem, 4.5vw, 3.5rem) / 1.05 var(--font-heading) }
.foyer > main { place-self: center; width: min(24rem, 100% - 2rem); padding-block: 2rem }
@media (width < 48rem) { .foyer { grid-template: auto 1fr / 1fr } }
.sign-in { width: 100%; max-width: 24rem; margin-inline: auto }
.signed-out { visibility: hidden }
.sign-in-again { width: 26rem; border: 0; background: none; box-shadow: none }
.sign-in-again[open] { display: grid; gap: 1rem }
.sign-in-again > .row { order: -1 }
.sign-in-again::backdrop { background: var(--background) }
fieldset[name=code] { display: contents }

/* A survey's screens */
.survey-heading h1 { overflow-wrap: anywhere }
/* The five tabs fit one row on a phone. With larger text they wrap, so that none is out of sight. */
#survey[role=tablist] { flex-wrap: wrap; row-gap: 0 }
@media (width < 26rem) {
  #survey[role=tablist] { justify-content: space-between; column-gap: .5rem }
  #survey > [role=tab] { font-size: .8125rem }
}
.back { display: inline-flex; align-items: center; gap: .3rem; font-size: .875rem; text-decoration: none }
.with-sidebar { display: grid; grid-template-columns: minmax(0, 1fr) 21rem; gap: 2.5rem; align-items: start }
@media (width < 60rem) { .with-sidebar { grid-template-columns: minmax(0, 1fr) } }
.question { display: flex; flex: 1; align-items: center; gap: .75rem; min-width: 0; overflow-wrap: anywhere }
.question strong { font-weight: 550 }
.question small { display: block; white-space: normal }
.comment { font-weight: normal; overflow-wrap: anywhere; white-space: pre-line }
.letter { display: inline-grid; flex: none; place-items: center; width: 1.75rem; height: 1.75rem; border-radius: .35rem; background: var(--track); font: 600 1rem var(--font-heading) }
.add-question { align-self: start; justify-self: start }
.report { display: grid; grid-template-columns: minmax(0, 1fr); gap: 2.5rem }
.report > section { display: grid; grid-template-columns: minmax(0, 1fr); gap: 1rem; break-inside: avoid }
.report > .set-aside { --gap: .4rem; margin-bottom: -1.5rem }
.report hgroup p { max-width: 46rem }
.report > section > hgroup, .question h2, .survey-card h2 { margin: 0 }
@media (width < 40rem) { .brand { font-size: .95rem; line-height: 1.1 } }
