@import "stet/look";

@palette { color: #a8621b; gray: warm }

:root {
  --font-size: 15px;
  --font-heading: "Iowan Old Style", "Palatino Linotype", Charter, Georgia, serif;
}

/* The drawing is dark in either scheme, so these are worked out again inside it. */
:root, .drawing {
  --helped: light-dark(#0b7f63, #4fdcae);
  --echo: light-dark(#cc3428, #ff7466);
  --nothing: light-dark(#737a86, #8e99ab);
  --between: light-dark(#5a62c4, #a3abff);
}

.helped, .helpful { --tone: var(--helped) }
.echo { --tone: var(--echo) }
.nothing, .faint { --tone: var(--nothing) }
.in_between { --tone: var(--between) }

/* The page */

.page { max-width: 104rem; margin-inline: auto; padding: 1rem 1.5rem 3rem }
.page > .alert { margin-bottom: 1rem }

.masthead { display: flex; flex-wrap: wrap; gap: 0.5rem 1.5rem; align-items: center; justify-content: space-between; margin-bottom: 0.9rem }
.masthead h1 { font-size: 1.55rem }
.masthead p { margin: 0 }

.verdict-mark { width: 1.25rem; height: 1.25rem; flex: none }
.disc { fill: var(--tone) }
.mark { fill: none; stroke: light-dark(#fff, #111823); stroke-width: 2.2; stroke-linecap: round; stroke-linejoin: round }

/* The drawing */

.drawing {
  color-scheme: dark;
  --ink: light-dark(#1c2430, #e9edf4);
  --dim: light-dark(#5d6675, #97a3b6);
  --wood: light-dark(#a8621b, #f0b265);
  color: var(--ink);
  background: light-dark(#fff, #111823);
  border-radius: 12px;
  overflow: hidden;
}

.drawing > header { display: flex; flex-wrap: wrap; gap: 0.5rem 1rem; align-items: center; justify-content: space-between; padding: 0.75rem 1rem 0 }

.tally { display: flex; flex-wrap: wrap; gap: 0.3rem 1.3rem; margin: 0; padding: 0; list-style: none }
.tally li { display: flex; gap: 0.45rem; align-items: center; margin: 0; font-variant-numeric: tabular-nums }
.tally .none { color: var(--dim) }
.tally .none svg { opacity: 0.4 }

.picker { display: flex; flex-wrap: wrap; gap: 0.2rem 1rem; align-items: center; justify-content: space-between; padding: 0.5rem 1rem 0 }
.numbers { display: flex; gap: 0.3rem; align-items: center }
.numbers span { margin-right: 0.2rem; color: var(--dim); font-size: 0.85rem }
.numbers button { width: 2rem; padding-inline: 0 }
.numbers [aria-pressed=true] { color: light-dark(#fff, #111823); background: var(--wood); border-color: var(--wood); font-weight: 700 }

.drawing > footer { display: grid; gap: 0.1rem; padding: 0.2rem 8.5rem 0.7rem 1rem; color: var(--dim); font-size: 0.85rem }
.drawing > footer p { margin: 0 }
.legend { display: flex; flex-wrap: wrap; gap: 0.2rem 0.8rem; margin: 0; padding: 0; list-style: none }
.legend li { display: flex; gap: 0.3rem; align-items: center; margin: 0 }
.legend li::before { content: ""; width: 0.9rem; border-top: 2px solid var(--tone, var(--ink)) }
.legend .blocked::before { border-top: 2px dotted var(--dim) }

/* In the footer, the zoom buttons cover nothing. */
.drawing .zoomable-buttons { inset: calc(100% + 0.5rem) 1rem auto auto }

.section { display: block; width: 100%; user-select: none; touch-action: none; stroke-linejoin: round; stroke-linecap: round }
.section polyline { fill: none }
.section text { fill: var(--dim); font-size: 13px }

.air { fill: light-dark(#fff, #172131) }
.rulers line { stroke: light-dark(#e8eaee, #212e43) }
.floor { fill: light-dark(#d9dde4, #2c394e) }
.wall { stroke-width: 5; stroke-linecap: square }

.finish-plaster { stroke: light-dark(#39424f, #cfd6e2) }
.finish-timber { stroke: var(--wood) }
.finish-perforated { stroke: var(--wood); stroke-dasharray: 7 3; stroke-linecap: butt }
.finish-absorber { stroke: #7f8fe0; stroke-dasharray: 2 2.5; stroke-linecap: butt }

.speaker { fill: var(--ink) }
.speaker:not(.chosen) { opacity: 0.4; cursor: pointer }
.speaker .limbs { fill: none; stroke: var(--ink); stroke-width: 0.15 }
.speaker .wire { stroke: var(--dim); stroke-width: 0.03 }

.listener { cursor: pointer }
.listener .column { fill: var(--ink); fill-opacity: 0 }
.listener:hover .column { fill-opacity: 0.06 }
.listener.chosen .column { fill-opacity: 0.13 }
.listener.chosen text { fill: var(--ink); font-weight: 700 }
.listener .head { fill: var(--tone) }
.listener .limbs { fill: none; stroke: var(--tone); stroke-width: 0.15 }
.listener .chair { fill: none; stroke: light-dark(#9aa3b1, #4d5d78); stroke-width: 0.07 }

.coverage, .paths { pointer-events: none }
.ray { stroke: var(--tone) }
.coverage .ray { stroke-width: 1; opacity: 0.26 }
.paths .ray { stroke-width: 2.2 }
.paths .ray.in_between { stroke-width: 1.4 }
.paths .ray.faint { stroke-width: 1; opacity: 0.45 }
.paths .direct { stroke: var(--ink); stroke-width: 1.5 }
.paths .blocked { stroke: var(--dim); stroke-width: 1.2; stroke-dasharray: 2 5 }
.paths .stop { stroke: var(--ink); stroke-width: 1.8 }

.coverage, .paths { transition: opacity 0.4s }
.clapping :is(.coverage, .paths) { opacity: 0.25 }
.wavefront { pointer-events: none; stroke-width: 3 }
.bounces-0 { stroke: var(--ink) }
.bounces-1 { stroke: #ffc878 }
.bounces-2 { stroke: #6cb8ff; stroke-width: 2.6 }
.clock { color: var(--dim); font-variant-numeric: tabular-nums }
.clap-button { min-width: 9.5rem; color: #111823; background: var(--wood) }
.clap-button:hover { background: #ffc878 }

.panel .rods { stroke: light-dark(#b4bbc6, #46556e); stroke-width: 1 }
.panel .face { stroke-width: 5 }
.panel text { fill: var(--ink); font-size: 15px; font-weight: 600 }
.panel.chosen text { fill: var(--wood) }

.body, .knob { cursor: grab; outline: none }
.held { cursor: grabbing }
.knob :is(.reach, .halo) { fill: transparent }
.knob > :not(.reach, .tag) { pointer-events: none }
.body .reach { stroke: var(--wood); stroke-opacity: 0; stroke-width: 22 }
.chosen .body .reach, .body:hover .reach { stroke-opacity: 0.13 }
.body:focus-visible .reach { stroke-opacity: 0.4 }
.knob .dot { fill: light-dark(#fff, #111823); stroke: var(--wood); stroke-width: 2 }
.knob .ring { fill: none; stroke: var(--wood); stroke-width: 2 }
.knob:not(.chosen) .ring { stroke-opacity: 0.55 }
.tag path { stroke: var(--dim); pointer-events: none }
.tag circle { fill: light-dark(#fff, #111823); stroke: var(--wood); stroke-width: 1.5 }
.section .tag text { fill: var(--ink); font-weight: 700; pointer-events: none }
.chosen .tag circle { fill: var(--wood) }
.section .chosen .tag text { fill: light-dark(#fff, #111823) }
.knob.chosen .dot, .knob:hover .dot { fill: var(--wood) }
.knob:hover .halo, .knob.held .halo { fill: var(--wood); fill-opacity: 0.25 }
.knob:focus-visible .halo { stroke: var(--ink); stroke-width: 2 }

.readout { pointer-events: none }
.readout rect { fill: var(--ink) }
.section .readout text { fill: #111823; font-weight: 600 }

/* What the rows hear */

main, .study { display: grid; gap: 1rem; grid-template-columns: minmax(0, 1fr) }
.study { grid-auto-rows: min-content }
main h2 { font-size: 1.2rem }
hgroup p { margin: 0 }
.unbroken { white-space: nowrap }
/* A panel's name can be in any of these, and may be one long word. */
.alert, .toast, [role=tooltip], .chosen-row :is(hgroup, h3), .arrivals td:is(:first-child, :last-child), .warning-line, .row-card small, .hanging td:first-child b, .hanging .danger, .part h3 { white-space: normal; overflow-wrap: anywhere }
.tools { --gap: 0.25rem }

.sheet { background: var(--card); border: 1px solid var(--border); border-radius: 12px; padding: 0.9rem 1.1rem }

.chosen-row > header { display: flex; flex-wrap: wrap; gap: 0.7rem; align-items: start; margin-bottom: 0.5rem }
.chosen-row > header .verdict-mark { width: 1.7rem; height: 1.7rem; margin-top: 0.1rem }
.chosen-row hgroup { flex: 1 1 15rem; margin: 0 }
.chosen-row h3 { display: flex; gap: 0.45rem; align-items: center; margin-block: 0 0.6rem; padding-top: 0.6rem; border-top: 1px solid var(--border); font: 600 0.95rem var(--font-sans) }
.chosen-row .alert { margin-block: 0.5rem }

.evidence { display: flex; flex-wrap: wrap; gap: 0.5rem 1.25rem; align-items: start }
.evidence .chart { flex: 1 1 19rem; min-width: 0 }
.arrivals { flex: 1 1 32rem; min-width: 0; min-height: 13.5rem; font-size: 0.9rem }
.sheet tr { --row-background: var(--card) }
.sheet th { background: var(--card) }
.outcome { color: var(--muted-foreground) }
.outcome[data-tone=helpful] { color: var(--helped); font-weight: 600 }
.outcome[data-tone=echo] { color: var(--echo); font-weight: 600 }
.outcome[data-tone=in_between] { color: var(--between) }
.outcome[data-tone=blocked] { font-style: italic }

@media (min-width: 48rem) {
  .arrivals :is(td, th) { height: 2rem; padding: 0.2rem 0.5rem }
}

.chart { display: block; width: 100%; height: auto }
.chart.large { max-height: 15rem; overflow: visible }
.chart text { fill: var(--muted-foreground); font-size: 11.5px }
.chart .zone { fill: var(--tone); opacity: 0.12 }
.chart .zone-name { fill: var(--tone); font-weight: 600 }
.chart .axes line { stroke: var(--border) }
.chart .baseline { stroke: var(--muted-foreground); stroke-opacity: 0.6 }
.chart .direct { --tone: var(--foreground) }
.chart :is(.stem, .direct) { fill: var(--tone); stroke: var(--tone); stroke-width: 1.5 }

.verdict-grid hgroup { display: flex; flex-wrap: wrap; gap: 0 1rem; align-items: baseline; margin: 0 }
.verdict-grid table { font-size: 0.8rem }
.verdict-grid :is(td, th) { height: 1.7rem; min-width: 0; padding: 0; text-align: center }
.verdict-grid :is(td, th):first-child { width: 4.6rem; padding-right: 0.3rem; text-align: start }
.verdict-grid td button { display: flex; justify-content: center; width: 100%; min-height: 0; padding: 0.2rem 0.1rem; border-radius: 6px }
.verdict-grid td button:is(:hover, [aria-pressed=true]) { background: var(--border) }
.verdict-grid td button[aria-pressed=true] { box-shadow: inset 0 0 0 2px var(--primary) }

.every-row { margin-top: 0.75rem }
.cards { display: grid; gap: 0.6rem; grid-template-columns: repeat(auto-fill, minmax(9.8rem, 1fr)); margin-top: 0.7rem }
.row-card { display: grid; gap: 0.35rem; align-content: start; padding: 0.6rem 0.7rem; text-align: start; background: var(--card); border: 1px solid var(--border); border-radius: 10px }
.row-card:hover { border-color: var(--muted-foreground) }
.row-card[aria-pressed=true] { border-color: var(--primary); box-shadow: 0 0 0 1px var(--primary) }
.row-card .title { display: flex; gap: 0.4rem; align-items: center }
.row-card small { color: var(--muted-foreground); font-size: 0.8rem }

/* The hanging heights */

.hanging > header { display: flex; flex-wrap: wrap; gap: 0.5rem 1rem; align-items: start; justify-content: space-between; margin-bottom: 0.5rem }
.hanging small { display: block; color: var(--muted-foreground) }
.hanging small.danger { color: var(--echo) }

/* The inspector */

.inspector { display: grid; gap: 1rem; align-content: start; grid-template-columns: repeat(auto-fit, minmax(min(100%, 18rem), 1fr)) }
.inspector .stack { --gap: 0.7rem }
.inspector [role=tabpanel] { padding-top: 0.8rem }
.inspector label { font-size: 0.85rem; gap: 0.15rem; min-width: 0 }
.inspector :is(input, select) { width: 100%; min-width: 0; font-variant-numeric: tabular-nums }
.fields { display: grid; gap: 0.55rem 0.7rem; grid-template-columns: 1fr 1fr }
.fields .name { grid-column: 1 / -1 }
.hint { margin: 0; color: var(--muted-foreground); font-size: 0.85rem }

.warning-line { display: flex; gap: 0.5rem; align-items: start; justify-content: start; text-align: start; white-space: normal }
.warning-line:hover span { text-decoration: underline }

.letters { display: flex; flex-wrap: wrap; gap: 0.3rem }
.letters [aria-pressed] { width: 2.25rem; padding-inline: 0 }
.letters [aria-pressed=true] { color: var(--primary-foreground); background: var(--primary); border-color: var(--primary) }

@media screen and (min-width: 66rem) {
  main { grid-template-columns: minmax(0, 1fr) 20.5rem }
  main > * { grid-column: 1 / -1 }
  .study { grid-column: 1 }
  .inspector { grid-column: 2 }
}

/* Help */

dialog.help { width: min(38rem, 100% - 2rem); max-width: none }
dialog.help h2 { outline: none }

/* Narrower windows */

@media screen and (max-width: 86rem) {
  .chart text { font-size: 14px }
}

@media screen and (width < 48rem) {
  .page { padding-inline: 0.6rem }
  .tally { font-size: 0.85rem; column-gap: 0.8rem }
  .knob .reach { r: min(26px, var(--room)) }
  .arrivals { min-height: 0 }
  .drawing > footer .legend { margin-right: -7.5rem }
}

/* Paper */

.figures { display: none; font-size: 0.8rem }
.parts { display: grid; gap: 0 1.2rem; grid-template-columns: repeat(auto-fill, minmax(10rem, 1fr)) }
.parts:first-of-type { grid-template-columns: repeat(2, minmax(0, 1fr)) }
.part h3 { margin: 0.7rem 0 0.2rem; padding-bottom: 0.1rem; border-bottom: 1px solid var(--border); font: 600 0.85rem var(--font-sans) }
.part dl { display: block; margin: 0 }
.part dl div { display: flex; gap: 0.3rem; justify-content: space-between }
.part :is(dt, dd) { margin: 0; font: inherit }
.part dd { white-space: nowrap }

@media print {
  .drawing { color-scheme: light }
  .tools, .clap-button, .letters, .knob > :not(.tag), .body .reach, .zoomable-buttons, .drawing > footer p, .hanging > header button { display: none !important }
  .inspector > :first-child, .numbers [aria-pressed=false] { display: none }
  .numbers [aria-pressed=true] { width: auto; color: var(--ink); background: none; border: 0; box-shadow: none }
  .figures { display: block }
  .page { padding: 0 }
  main, .study { display: block }
  :is(main, .study) > * { margin-bottom: 1rem }
  .sheet, .row-card { break-inside: avoid }
  .verdict-grid th { font-size: 0.7rem }
  .verdict-grid td button { padding-inline: 0 }
  .verdict-grid .verdict-mark { width: 1rem; height: 1rem }
  .arrivals { min-height: 0 }
  .hanging table { font-size: 0.85rem }
  .hanging :is(td, th) { padding-inline: 0.3rem; white-space: normal }
}
