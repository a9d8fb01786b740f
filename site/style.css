@import "stet/look";

/* The build works out the page's colors from this one. `stet doc PAGE-PARTS.look` has the other settings, and the classes. */
@palette { color: #9d2450; gray: warm }

/* Sponsors' money is always drawn in --match, and donors' in the main color. */
:root {
  --font-heading: "Iowan Old Style", "Palatino Linotype", Georgia, serif;
  --font-size: 15px;
  --match: light-dark(#0f766e, #4fd1bd);
  --match-tint: color-mix(in srgb, var(--match) 9%, var(--card));
}

h1 { font-size: 1.9rem }
h2 { font-size: 1.25rem }
.brand { display: flex; align-items: center; gap: .5rem; font-family: var(--font-heading); font-weight: 700; color: var(--primary-text); text-decoration: none }
.who { flex-wrap: nowrap }
.who a { display: flex; align-items: center; gap: .5rem; min-width: 0; color: inherit; text-decoration: none }
.field { display: grid; gap: .25rem; align-content: start }
.short { max-width: 38rem }

.welcome { display: grid; grid-template-columns: repeat(auto-fit, minmax(min(20rem, 100%), 1fr)); gap: 3rem; align-items: center; align-content: center; max-width: 60rem; min-height: 100dvh; margin-inline: auto; padding: 1.5rem }
.tagline { font: 700 2.5rem/1.15 var(--font-heading) }

.sign-in { width: 100%; max-width: 24rem; margin-inline: auto }
.signed-out { visibility: hidden }
.sign-in-again { width: 26rem; border: 0; background: none; box-shadow: none }
.sign-in-again[open] { display: grid; gap: 1rem }
.sign-in-again > .row { order: -1 }
.sign-in-again::backdrop { background: var(--background) }

/* Forms and rows */
.pair { display: grid; grid-template-columns: repeat(auto-fit, minmax(9rem, 1fr)); gap: 1rem }
.money::before { content: "$" / ""; padding-inline-start: .5rem; color: var(--muted-foreground) }
.money input { padding-inline-start: .25rem; min-width: 0; width: 100% }
.spread { justify-content: space-between }

/* Pledges */
.meter { height: .5rem; border-radius: 1rem; background: var(--border); overflow: hidden }
.meter > div { height: 100%; border-radius: inherit; background: var(--match); transition: width .4s }
.pledge-cards { display: grid; grid-template-columns: repeat(auto-fill, minmax(min(20rem, 100%), 1fr)); gap: 1rem }
.pledge-card { position: relative; display: flex; flex-direction: column; gap: .25rem; overflow-wrap: anywhere }
.pledge-card > * { margin: 0; line-height: 1.4 }
.pledge-card:hover { border-color: var(--primary) }
.pledge-card h2 a { color: inherit; text-decoration: none }
.pledge-card h2 a::after { content: ""; position: absolute; inset: 0 }
.pledge-card .covers { flex: 1 }
.pledge-card .meter { margin-block: .75rem .25rem }

/* The gift desk */
.desk { display: grid; grid-template-columns: minmax(0, 23rem) minmax(0, 1fr); gap: 1.25rem; align-items: start }
@media (max-width: 68rem) { .desk { grid-template-columns: minmax(0, 1fr) } }
.chosen-donor { display: flex; align-items: center; gap: .75rem }
.chosen-donor > div { display: grid; flex: 1; overflow-wrap: anywhere }
.headline { padding: 1.1rem 1.25rem; border-radius: var(--radius); background: var(--muted) }
.headline h2 { font: 700 2rem/1.3 var(--font-heading) }
.headline.matched { background: var(--match-tint) }
.headline.matched h2 { color: var(--match) }
.verdicts { margin: 0; padding: 0; list-style: none }
.verdicts li { display: flex; gap: .75rem; margin: 0; padding-block: .6rem; border-bottom: 1px solid var(--border); color: var(--muted-foreground) }
.verdicts li > div { flex: 1; overflow-wrap: anywhere }
.verdicts svg { flex: none; width: 1.25rem; height: 1.25rem; margin-top: .1rem }
.verdicts .matched { color: inherit }
.verdicts .matched > :is(svg, b) { color: var(--match) }
.headline > *, .verdicts p { margin: 0 }
.desk form .primary { width: 100%; min-height: 2.6rem }

/* Imports */
.chooser > p { flex: 1 1 18rem; margin: 0 }
.preview { min-width: 0; max-width: none; margin-inline: 0; padding: 0; border: 0 }
.preview[aria-busy=true] .stats { opacity: .5 }
.chooser ~ header { margin-top: 2rem }
.preview .list { display: grid; grid-template-columns: repeat(auto-fit, minmax(min(18rem, 100%), 1fr)); column-gap: 2.5rem }
.preview .list li { border: 0 }
.preview td { vertical-align: top; overflow-wrap: anywhere }
.preview td .badge { margin-inline: 0 }
@media (min-width: 48rem) {
  .preview td { padding-block: .6rem }
  .preview td:last-child { width: 45% }
}
.preview td p { margin: 0 }
.preview td small { display: block }

/* Figures */
.match { color: var(--match) }
.void:not(dl), dl.void dd { color: var(--muted-foreground); text-decoration: line-through }
.statement .badge { margin-inline: .4rem }
.reference, .history, .last-void { overflow-wrap: anywhere }
.gift { color: var(--primary-text) }

/* The appeal's progress */
.meter.goal { display: flex; height: 1rem }
.meter.goal > div { border-radius: 0 }
.chart { display: flex; height: 17rem; border-top: 1px dashed var(--border); border-bottom: 1px solid var(--input) }
.chart > div { display: flex; flex: 1; flex-direction: column; justify-content: end; align-items: center }
.chart > div:hover { background: var(--muted) }
.chart > div > div { width: 72%; max-width: 4rem; background: var(--match) }
:is(.chart, .meter) .given { background: var(--primary-text) }
