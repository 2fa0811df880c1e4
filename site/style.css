@import "stet/look";

@palette { color: #a8621b; gray: warm }

:root {
  --font-size: 15px;
  --font-heading: "Iowan Old Style", "Palatino Linotype", Charter, Georgia, serif;
}

/* The drawing is dark in either scheme, so these are worked out again inside it. */
:root, .stage {
  --helped: light-dark(#0b7f63, #4fdcae);
  --echo: light-dark(#cc3428, #ff7466);
  --nothing: light-dark(#737a86, #8e99ab);
  --between: light-dark(#5a62c4, #a3abff);
}

.helped, .helpful { --tone: var(--helped) }
.echo { --tone: var(--echo) }
.nothing, .faint { --tone: var(--nothing) }
.in_between { --tone: var(--between) }

/* The page */

.page { max-width: 104rem; margin-inline: auto; padding: 1rem 1.5rem 3rem }

.masthead { display: flex; flex-wrap: wrap; gap: 0.5rem 1.5rem; align-items: center; justify-content: space-between; margin-bottom: 0.9rem }
.masthead h1 { font-size: 1.55rem }
.masthead p { margin: 0 }

.verdict-mark { width: 1.25rem; height: 1.25rem; flex: none }
.disc { fill: var(--tone) }
.mark { fill: none; stroke: light-dark(#fff, #111823); stroke-width: 2.2; stroke-linecap: round; stroke-linejoin: round }

/* The drawing */

.stage {
  color-scheme: dark;
  --ink: light-dark(#1c2430, #e9edf4);
  --dim: light-dark(#5d6675, #97a3b6);
  --wood: light-dark(#a8621b, #f0b265);
  color: var(--ink);
  background: light-dark(#fff, #111823);
  border-radius: 12px;
  overflow: hidden;
}

.stage > header { display: flex; flex-wrap: wrap; gap: 0.5rem 1rem; align-items: center; justify-content: space-between; padding: 0.75rem 1rem 0 }

.tally { display: flex; flex-wrap: wrap; gap: 0.3rem 1.3rem; margin: 0; padding: 0; list-style: none }
.tally li { display: flex; gap: 0.45rem; align-items: center; margin: 0; font-variant-numeric: tabular-nums }
.tally .none { color: var(--dim) }
.tally .none svg { opacity: 0.4 }

.section { display: block; width: 100%; user-select: none; stroke-linejoin: round; stroke-linecap: round }
.section polyline { fill: none }
.section text { fill: var(--dim); font-size: 13px }

.air { fill: light-dark(#fff, #172131) }
.rulers line { stroke: light-dark(#e8eaee, #212e43) }
.floor { fill: light-dark(#d9dde4, #2c394e) }
.wall { stroke-width: 5; stroke-linecap: square }

.finish-plaster { stroke: light-dark(#39424f, #cfd6e2) }
.finish-timber { stroke: var(--wood) }
.finish-perforated { stroke: var(--wood); stroke-dasharray: 7 3; stroke-linecap: butt }
.finish-absorber { stroke: #7f8fe0; stroke-dasharray: 2 2.5; stroke-linecap: butt }

.speaker { fill: var(--ink); pointer-events: none }
.speaker .limbs { fill: none; stroke: var(--ink); stroke-width: 0.15 }
.speaker .wire { stroke: var(--dim); stroke-width: 0.03 }

.listener { cursor: pointer }
.listener .column { fill: var(--ink); fill-opacity: 0 }
.listener:hover .column { fill-opacity: 0.06 }
.listener.chosen .column { fill-opacity: 0.13 }
.listener.chosen text { fill: var(--ink); font-weight: 700 }
.listener .head { fill: var(--tone) }
.listener .limbs { fill: none; stroke: var(--tone); stroke-width: 0.15 }
.listener .chair { fill: none; stroke: light-dark(#9aa3b1, #4d5d78); stroke-width: 0.07 }

.coverage, .paths { pointer-events: none }
.ray { stroke: var(--tone) }
.coverage .ray { stroke-width: 1; opacity: 0.26 }
.paths .ray { stroke-width: 2.2 }
.paths .ray.faint { stroke-width: 1; opacity: 0.45 }
.paths .direct { stroke: var(--ink); stroke-width: 1.5 }
.paths .blocked { stroke: var(--dim); stroke-width: 1.2; stroke-dasharray: 2 5 }
.paths .stop { stroke: var(--ink); stroke-width: 1.8 }

.panel .rods { stroke: light-dark(#b4bbc6, #46556e); stroke-width: 1 }
.panel .face { stroke-width: 5 }
.panel text { fill: var(--ink); font-size: 15px; font-weight: 600 }
.panel.chosen text { fill: var(--wood) }

.body, .knob { cursor: grab; outline: none; touch-action: none }
.held { cursor: grabbing }
.knob .reach { fill: transparent }
.body .reach { stroke: var(--wood); stroke-opacity: 0; stroke-width: 22 }
.chosen .body .reach, .body:hover .reach { stroke-opacity: 0.13 }
.body:focus-visible .reach { stroke-opacity: 0.4 }
.knob .dot { fill: light-dark(#fff, #111823); stroke: var(--wood); stroke-width: 2 }
.knob .ring { fill: none; stroke: var(--wood); stroke-width: 2 }
.chosen .knob .dot, .knob:hover .dot { fill: var(--wood) }
.knob:hover .reach, .knob.held .reach { fill: var(--wood); fill-opacity: 0.25 }
.knob:focus-visible .reach { stroke: var(--ink); stroke-width: 2 }

.readout { pointer-events: none }
.readout rect { fill: var(--ink) }
.section .readout text { fill: #111823; font-weight: 600 }
