@import "stet/look";

@palette { color: #1d5c96; gray: warm }

:root { --radius: 0.5rem }

.pair { display: grid; grid-template-columns: repeat(auto-fit, minmax(9rem, 1fr)); gap: 1rem }
.under { display: block; color: var(--muted-foreground); font-weight: 400 }
.full-width { max-width: none }
.list small { white-space: normal }
.with-side { display: grid; grid-template-columns: minmax(0, 1fr); gap: 1.5rem; align-items: start }
.stats + .with-side { margin-top: 2rem }
@media (width >= 56rem) { .with-side { grid-template-columns: minmax(0, 1fr) 23rem } }

/* On a phone, the links cover the foot of the window. */
.form-error { scroll-margin-bottom: 5rem }

/* A coordinator's links and counts need nearly all of a tablet's header. */
@media (48rem < width < 56rem) {
  .shell > header { padding-inline: 1rem }
  .shell > header .wide-only { display: none }
}

/* Signing in */
.welcome { display: grid; grid-template-columns: repeat(auto-fit, minmax(min(20rem, 100%), 1fr)); gap: 3rem; align-items: center; align-content: center; max-width: 62rem; min-height: 100dvh; margin-inline: auto; padding: 2rem 1.25rem }
.welcome h1 { font-size: clamp(2rem, 5vw, 3rem); line-height: 1.1 }
.welcome .mark { width: 3rem; height: 3rem; color: var(--primary-text) }
.welcome .pitch { font-size: 1.125rem; color: var(--muted-foreground) }
.sign-in { width: 100%; max-width: 24rem; margin-inline: auto }
.signed-out { visibility: hidden }
.sign-in-again { width: 26rem; border: 0; background: none; box-shadow: none }
.sign-in-again[open] { display: grid; gap: 1rem }
.sign-in-again > .row { order: -1 }
.sign-in-again::backdrop { background: var(--background) }
fieldset[name=code] { display: contents }

/* Kinds of work */
.kind-1 { --kind: light-dark(#2f6fb0, #5d9be0) }
.kind-2 { --kind: light-dark(#e07b24, #f0954a) }
.kind-3 { --kind: light-dark(#1a9c8c, #3cc0ae) }
.kind-4 { --kind: light-dark(#8257c4, #a888e0) }
.kind-5 { --kind: light-dark(#cf4458, #ec7484) }
.kind-6 { --kind: light-dark(#d1a512, #e3c04a) }
.kind-7 { --kind: light-dark(#5c9a35, #88c261) }
.kind-8 { --kind: light-dark(#4fb0d6, #8bd3ee) }
.kind-name::before { content: ""; display: inline-block; width: 0.65em; height: 0.65em; margin-inline-end: 0.45em; border-radius: 2px; background: var(--kind) }
.bar { display: flex; gap: 1px; min-width: 6rem; height: 0.625rem; overflow: hidden; border-radius: 3px; background: var(--accent); print-color-adjust: exact }
.bar > span { background: var(--kind, var(--primary)) }
.legend { display: flex; flex-wrap: wrap; gap: 0.25rem 1rem; margin: 0; padding: 0; list-style: none; font-size: 0.8125rem; color: var(--muted-foreground) }
.legend li { margin: 0 }
.legend b { color: var(--foreground); font-weight: 600; white-space: nowrap }
.about { white-space: pre-line; overflow-wrap: anywhere }
