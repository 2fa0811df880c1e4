// An arrival chart: a stem for each sound that reaches a row, placed by its delay and as tall as it
// is strong. The shaded zones are those of the limits.
import ../rules/reflection { Decibels, Milliseconds }
import ../rules/survey { SurveyRow }
import ../rules/verdict { Limits }
import ./words { signed }

const quietest: Decibels = -30
const loudest: Decibels = 10

// Every row's chart covers the same milliseconds, so that they can be compared.
pub fn span_for(rows: [SurveyRow], limits: Limits) -> Int {
  audible = rows.flat_map(row => row.heard.filter(path => path.level >= quietest))
  latest = max(audible.map(path => path.delay).max() else 0, limits.echo_after + 20)
  latest.units.ceil_div(500) * 50
}

// The area inside the axes.
data Plot { left: F64, top: F64, width: F64, height: F64, span: Int }

fn Plot.x(self, delay: Milliseconds) -> F64 {
  (@left + @width * F64(delay.units) / F64(@span * 10)).round_to(1)
}

fn Plot.y(self, level: Decibels) -> F64 {
  (@top + @height * F64((loudest - level).units) / F64((loudest - quietest).units)).round_to(1)
}

pub view SmallChart(row: SurveyRow, limits: Limits, span: Int) {
  <svg class="chart" viewBox="0 0 200 56" aria-hidden="true">
    <Arrivals
      row={row}
      limits={limits}
      plot={Plot { left: 4.0, top: 2.0, width: 192.0, height: 52.0, span }}
      dot={2.2}
    />
  </svg>
}

pub view LargeChart(row: SurveyRow, limits: Limits, span: Int) {
  live plot = Plot { left: 52.0, top: 8.0, width: 424.0, height: 160.0, span }

  <svg
    class="chart large"
    viewBox="0 0 500 206"
    role="img"
    aria-label="Arrival chart for row {row.number}"
  >
    <Axes plot={@plot}/>
    <Arrivals row={row} limits={limits} plot={@plot} dot={4.0}/>
    <text class="zone-name helpful" x={@plot.left + 6.0} y={@plot.top + 14.0}>"helpful"</text>
    <text class="zone-name echo" x={@plot.x(limits.echo_after) + 6.0} y={@plot.top + 14.0}>
      "echo"
    </text>
  </svg>
}

view Axes(plot: Plot) {
  live bottom = plot.y(quietest)

  <g class="axes">
    for tenths in quietest.units..=loudest.units by 100 {
      y = plot.y(Decibels.units(tenths))
      <line x1={plot.left} x2={plot.left + plot.width} y1={y} y2={y}/>
      <text x={plot.left - 9.0} y={y + 4.0} text-anchor="end">
        "{signed(Decibels.units(tenths)).replace(".0", "")} dB"
      </text>
    }
    for delay in 0..=plot.span by plot.span / 5 {
      <text x={plot.x(Milliseconds.units(delay * 10))} y={@bottom + 16.0} text-anchor="middle">
        "{delay}"
      </text>
    }
    <text x={plot.left + plot.width / 2.0} y={@bottom + 33.0} text-anchor="middle">
      "milliseconds after the direct sound"
    </text>
  </g>
}

view Arrivals(row: SurveyRow, limits: Limits, plot: Plot, dot: F64) {
  live right = plot.left + plot.width
  live bottom = plot.y(quietest)

  <path
    class="zone helpful"
    d="M {plot.left} {plot.top} H {plot.x(limits.helpful_within)} V {plot.y(limits.helpful_from)} H {plot.left} Z"
  />
  <path
    class="zone echo"
    d="M {plot.x(limits.echo_after)} {plot.top} H {@right} V {plot.y(limits.echo_from)} H {plot.x(limits.echo_after)} Z"
  />
  <line class="baseline" x1={plot.left} x2={@right} y1={@bottom} y2={@bottom}/>
  if row.hidden_by is none {
    <Stem class="direct" x={plot.x(0)} y={plot.y(0)} bottom={@bottom} dot={dot}/>
  }
  for i, path in row.heard key i {
    if path.level < quietest { continue }
    <Stem
      class="stem {limits.effect_of(path).name}"
      x={plot.x(path.delay)}
      y={plot.y(path.level)}
      bottom={@bottom}
      dot={dot}
    />
  }
}

view Stem(x: F64, y: F64, bottom: F64, dot: F64, ...g) {
  <g ...>
    <line x1={x} x2={x} y1={bottom} y2={y}/>
    <circle cx={x} cy={y} r={dot}/>
  </g>
}
