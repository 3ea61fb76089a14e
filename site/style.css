@import "stet/look";

/* The blue of the Barents Sea. The build works out the page's other colors from it. */
@palette { color: #0b5c8a; gray: cool }

:root {
  --deep-sea: linear-gradient(160deg, #0d3b5c, #071f33);
  --ice: light-dark(#1b86c2, #4db2ea);
  --frost: light-dark(#dff0fa, #14364d);
  --slate: light-dark(#c9d3db, #3d4954);
  --buoy: #f07a1f;
}

.form-card { max-width: 30rem }
main td.wrap { padding-block: 0.6rem }

/* A refusal that's about several orders has a line for each. */
.form-error { white-space: pre-line; overflow-wrap: anywhere }

/* Signing in */
.doorway { display: grid; grid-template-columns: 1fr 1fr; min-height: 100dvh }
.doorway > * { align-content: center; justify-content: center; padding: clamp(1.5rem, 6vw, 6rem) }
.doorway > aside { display: grid; gap: 1.25rem; background: var(--deep-sea); color: #dcecf7 }
.doorway > aside > * { margin: 0 }
.doorway > aside h2 { font-size: clamp(1.6rem, 3.4vw, 2.75rem); line-height: 1.1; color: white }
.wordmark { display: flex; align-items: center; gap: 0.5rem; font-weight: 600; color: #8fd0f5 }
@media (width < 48rem) { .doorway { grid-template: auto 1fr / 1fr } }

.sign-in { width: 100%; max-width: 24rem; margin-inline: auto }
.signed-out { visibility: hidden }
.sign-in-again { width: 26rem; border: 0; background: none; box-shadow: none }
.sign-in-again[open] { display: grid; gap: 1rem }
.sign-in-again > .row { order: -1 }
.sign-in-again::backdrop { background: var(--background) }
fieldset[name=code] { display: contents }

/* Trips */
.trip-card { display: block; color: inherit; text-decoration: none }
.trip-card:hover { border-color: var(--primary) }
.species-totals { display: grid; grid-template-columns: repeat(auto-fill, minmax(14rem, 1fr)); gap: 1.25rem 2rem; margin: 0; padding: 1.5rem; background: var(--card); list-style: none }
.species-totals:empty { display: none }
.species-totals li { display: grid; gap: 0.15rem; margin: 0 }
.species-totals b { font-size: 1.5rem }
.species-totals .bar { height: 0.5rem }
.discard { margin-inline-end: auto }

.trip-header { overflow: hidden; border: 1px solid var(--border); border-radius: calc(var(--radius) * 1.5) }
.trip-header > .row { padding: 1.5rem; background: var(--deep-sea); color: white }
.trip-header :is(h1, h2) { margin: 0; font-size: 1.7rem; overflow-wrap: anywhere }
.trip-header .badge { background: #ffffff26; color: white }
.trip-header .at-sea { background: var(--buoy); color: #1f0e00; font-weight: 600 }
.trip-header hgroup p { color: #b5d3e8 }
.trip-header nav { display: flex; padding-inline: 0.5rem; overflow-x: auto; background: var(--card) }
.trip-header nav a { padding: 0.75rem clamp(0.5rem, 2vw, 1rem); color: var(--muted-foreground); font-weight: 500; text-decoration: none; white-space: nowrap }
.trip-header nav a:hover { color: var(--foreground) }
.trip-header nav a[aria-current] { box-shadow: inset 0 -3px var(--primary); color: var(--foreground) }

/* The hold */
.lots { display: grid; grid-template-columns: repeat(auto-fill, minmax(min(26rem, 100%), 1fr)); gap: 1.25rem }
.lots:empty { display: none }
.lot { display: grid; align-content: start; gap: 1rem }
.lot > header { grid-column: 1 / -1; flex-wrap: nowrap; align-items: start; margin: 0 }
.lot h2 { font-size: 1.25rem }
.lot > header > .end { flex: none }

/* The office has up to three buttons, which don't fit beside the name. */
.lots:not(.with-orders) .lot > header { flex-direction: column }
.lots:not(.with-orders) .lot > header > .end { display: flex; flex-wrap: wrap; gap: 0.5rem; margin: 0 }
.lots:not(.with-orders) .lot > header > .end:empty { display: none }

.lot ul { margin: 0; padding: 0; list-style: none }
.with-orders { grid-template-columns: 1fr }
@media (width >= 56rem) { .with-orders .lot { grid-template-columns: 6fr 5fr; align-items: start; column-gap: 2.5rem } }

.grades { display: grid; grid-template-columns: minmax(5.5rem, auto) 1fr auto; gap: 0.6rem 0.75rem }
.grades > li { display: grid; grid-column: 1 / -1; grid-template-columns: subgrid; align-items: center; margin: 0 }
.grades > li > :nth-child(3) { text-align: end }
.by-moving { grid-column: 2 / -1 }
.grade-room { font-variant-numeric: tabular-nums; white-space: nowrap }
.price { font-variant-numeric: tabular-nums; white-space: nowrap }
.bar { display: flex; height: 1.1rem; min-width: 3rem; print-color-adjust: exact }
.bar > span { transition: width 0.4s }
.unsold { background: var(--ice) }
.movable { background: repeating-linear-gradient(135deg, var(--ice) 0 3px, var(--frost) 3px 7px) }
.sold { background: var(--slate) }
.bar-key { display: flex; flex-wrap: wrap; gap: 0.25rem 1.25rem; padding: 0; color: var(--muted-foreground); font-size: 0.875rem }
.bar-key li { display: flex; align-items: center; gap: 0.4rem; margin-block: 0 }
@media (width < 56rem) { .bar-key .end { margin-inline-start: 0 } }
.bar-key span { width: 1.25rem; height: 0.75rem }

/* Orders */
.own-orders { display: grid; gap: 0.5rem }
.own-orders > li { display: grid; gap: 0.4rem; margin: 0; padding: 0.6rem 0.9rem; border-inline-start: 3px solid var(--buoy); background: color-mix(in srgb, var(--buoy) 7%, var(--card)) }
.own-orders > .nothing { border: 1px dashed var(--border); border-radius: var(--radius); background: none; text-align: center }
.own-orders > .cancelled { border-color: var(--slate); background: var(--muted) }
.cancelled h3 { color: var(--muted-foreground); font-weight: 500 }
.own-orders h3 { font-size: 1rem }
.own-orders > li > .row { flex-wrap: nowrap }
.own-orders .end { flex: none }
.own-orders p { margin: 0; font-size: 0.875rem }
.could-add { color: var(--foreground) }
.two-lines { display: inline-grid; line-height: 1.3 }
.email { overflow-wrap: anywhere }
.cut-note { margin: 0.25rem 0 0; font-size: 0.85rem; overflow-wrap: anywhere }
.shares { display: inline-flex; flex-wrap: wrap; gap: 0.3rem }
.share { padding: 0.05rem 0.5rem; border: 1px solid transparent; border-radius: 1rem; background: var(--frost); font-size: 0.85rem; white-space: nowrap }
.share.none { border: 1px dashed var(--input); background: none; color: var(--muted-foreground) }
.share.none b { font-weight: inherit }

.ticks { display: grid; gap: 0.35rem; padding: 0; border: 0 }
.ticks label { display: flex; align-items: center; gap: 0.6rem; width: auto; padding: 0.5rem 0.75rem; border: 1px solid var(--border); border-radius: var(--radius); cursor: pointer }
.ticks label:has(:checked) { border-color: var(--ice); background: var(--frost) }
.gain { margin-inline-start: auto; font-variant-numeric: tabular-nums }
.gain:not(.muted) { color: var(--primary-text); font-weight: 600 }
.limit { display: flex; align-items: center; justify-content: space-between; gap: 0.75rem; min-height: 3.25rem; padding: 0.5rem 0.75rem; border-radius: var(--radius); background: var(--muted) }
.limit p { margin: 0 }
.limit button { flex: none; background: var(--card) }
.limit.over b { color: var(--destructive) }
.quote { display: grid; gap: 0.4rem }
.quote p { margin: 0 }
.pair { display: grid; grid-template-columns: 2fr 3fr; align-items: start; gap: 1rem }

/* The daily report */
.report-form { max-width: none }
.tallies { display: grid; grid-template-columns: repeat(auto-fill, minmax(min(19rem, 100%), 1fr)); gap: 1rem }
.tally { display: grid; align-content: start; gap: 0.6rem }
.count-field { display: grid; grid-template-columns: 1fr auto 6rem; align-items: center; gap: 0 0.75rem }
.count-field > span { display: grid; line-height: 1.25 }
.count-field > :is(input, output) { font-variant-numeric: tabular-nums; text-align: end }
.count-field > :nth-child(n + 4) { grid-column: 1 / -1 }
.shortage { display: grid; grid-template-columns: minmax(0, 1fr); gap: 0.75rem; border-inline-start: 3px solid var(--buoy) }
.shortage td.wrap { overflow-wrap: anywhere }
.left-field { display: grid; justify-items: end }
.left-field input { width: 6rem; font-variant-numeric: tabular-nums; text-align: end }
.report-details { display: flex; flex-wrap: wrap; gap: 1rem }
.report-details > :last-child { flex: 1 1 18rem }

/* Unloading */
.fix-panel { border-inline-start: 3px solid var(--buoy) }
.sheet-tools select { width: auto; max-width: 100% }
.sheet { display: grid; grid-template-columns: minmax(0, 1fr); gap: 0.75rem }
.sheet > header { flex-wrap: nowrap; align-items: start; margin: 0 }
.sheet > :not(header) { margin-block: 0 }
.sheet .email { color: inherit; font-weight: 500 }
.sheet-total { display: grid; flex: none; text-align: end }
.sheet-total b { font-size: 1.15rem }
.total { margin-inline-start: auto; text-align: end }
.total b { white-space: nowrap }
.signature { display: none }

/* No column's width depends on what's in it, so they line up from one sheet to the next. */
.sheet table { table-layout: fixed; width: 100%; min-width: 0 }
.sheet th:nth-last-child(2) { width: 5.5rem }
.sheet th:last-child { width: 8.5rem }
.sheet td.wrap { min-width: 0; overflow-wrap: anywhere }

/* Seven columns only fit on the paper if they're set closer. Each has room for its largest figure. */
.sheet.priced table { font-size: 0.8rem }
.sheet.priced :is(th, td) { padding-inline: 0.35rem }
.sheet.priced th:nth-last-child(4) { width: 4.5rem }
.sheet.priced th:nth-last-child(3) { width: 7.25rem }
.sheet.priced th:nth-last-child(2) { width: 6rem }
.sheet.priced th:last-child { width: 8.75rem }

/* On a phone, the weight of each line gives way to its cartons. */
@media screen and (width < 40rem) {
  .sheet:not(.priced) :is(th, td):last-child { display: none }
  .sheet.priced :is(th, td):nth-last-child(3) { display: none }

  /* A priced line takes two rows, and the second has its figures. */
  .sheet.priced tr { display: grid; grid-template-columns: repeat(3, minmax(0, 1fr)); padding-block: 0.4rem; border-bottom: 1px solid var(--border) }
  .sheet.priced tr > :is(th, td):nth-child(n) { width: auto; height: auto; padding-block: 0.1rem; border: 0; box-shadow: none; overflow-wrap: anywhere; white-space: normal }
  .sheet.priced :is(th, td):nth-last-child(4) { grid-column: 1 }
}

@media print {
  main:has(.sheet) > :not(.sheet), .shell > header { display: none }
  .sheet { display: block; padding: 0; border: 0; box-shadow: none }
  .sheet > .total { margin-top: 0.75rem }
  .sheet + .sheet { break-before: page }
  .sheet > .signature { display: block; width: 20rem; margin-top: 5rem; border-top: 1px solid }

  /* Paper can't scroll, so one long word would push the cartons off it. */
  .sheet hgroup { overflow-wrap: anywhere }
}
