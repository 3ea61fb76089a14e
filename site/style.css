@import "stet/look";

/* The blue of the Barents Sea. The build works out the page's other colors from it. */
@palette { color: #0b5c8a; gray: cool }

:root { --deep-sea: linear-gradient(160deg, #0d3b5c, #071f33) }

.form-card { max-width: 30rem }

/* Signing in */
.doorway { display: grid; grid-template-columns: 1fr 1fr; min-height: 100dvh }
.doorway > * { align-content: center; justify-content: center; padding: clamp(1.5rem, 6vw, 6rem) }
.doorway > aside { display: grid; gap: 1.25rem; background: var(--deep-sea); color: #dcecf7 }
.doorway > aside h2 { font-size: clamp(1.6rem, 3.4vw, 2.75rem); line-height: 1.1; color: white }
.wordmark { display: flex; align-items: center; gap: 0.5rem; font-weight: 600; color: #8fd0f5 }
@media (width < 48rem) { .doorway { grid-template: auto 1fr / 1fr } }

.sign-in { width: 100%; max-width: 24rem; margin-inline: auto }
.signed-out { visibility: hidden }
.sign-in-again { width: 26rem; border: 0; background: none; box-shadow: none }
.sign-in-again[open] { display: grid; gap: 1rem }
.sign-in-again > .row { order: -1 }
.sign-in-again::backdrop { background: var(--background) }
fieldset[name=code] { display: contents }

/* Trips */
:is(.trip-card h2, .trip-header h1) { display: flex; flex-wrap: wrap; align-items: center; gap: 0.25rem 0.75rem }
.trip-card { display: grid; gap: 1rem; color: inherit; text-decoration: none }
.trip-card:hover { border-color: var(--primary) }

.trip-header { overflow: hidden; border: 1px solid var(--border); border-radius: calc(var(--radius) * 1.5) }
.trip-header > .row { padding: 1.5rem; background: var(--deep-sea); color: white }
.trip-header hgroup p { color: #b5d3e8 }
.trip-header nav { display: flex; padding-inline: 0.5rem; overflow-x: auto; background: var(--card) }
.trip-header nav a { padding: 0.75rem clamp(0.5rem, 2vw, 1rem); color: var(--muted-foreground); font-weight: 500; text-decoration: none; white-space: nowrap }
.trip-header nav a:hover { color: var(--foreground) }
.trip-header nav a[aria-current] { box-shadow: inset 0 -3px var(--primary); color: var(--foreground) }

/* The hold */
.lots { display: grid; grid-template-columns: repeat(auto-fill, minmax(min(26rem, 100%), 1fr)); gap: 1.25rem }
.lots:empty { display: none }
.lot { display: grid; align-content: start; gap: 1rem }
.lot > header { flex-wrap: nowrap; align-items: start }

/* The daily report */
.tallies { display: grid; grid-template-columns: repeat(auto-fill, minmax(min(19rem, 100%), 1fr)); gap: 1rem }
.tally { display: grid; align-content: start; gap: 0.6rem }
.count-field { display: grid; grid-template-columns: 1fr auto 6rem; align-items: center; gap: 0 0.75rem }
.count-field > span { display: grid; line-height: 1.25 }
.count-field > :is(input, output) { font-variant-numeric: tabular-nums; text-align: end }
.count-field > :nth-child(n + 4) { grid-column: 1 / -1 }
.report-details { display: flex; flex-wrap: wrap; gap: 1rem }
.report-details > :last-child { flex: 1 1 18rem }
