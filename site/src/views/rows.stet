// What the rows hear: one in detail, and all of them at a glance.
import fields
import icons { Icon }
import extra/data_table { column }
import ../rules/panel { Names }
import ../rules/reflection { Decibels, Milliseconds, Reflection }
import ../rules/ruling { Ruling }
import ../rules/survey { SurveyRow }
import ../rules/verdict { Limits }
import ../state/selection
import ../state/sound
import ../state/studio
import ./chart { LargeChart, SmallChart, span_for }
import ./picker { PositionNote }
import ./tally { Mark }
import ./words

live span = span_for(studio.surveys.flat_map(it => it.rows), studio.limits)

pub view ChosenRow() {
  live row = selection.survey_row
  live ruling = selection.ruling

  <section class="sheet chosen-row" id="chosen-row" aria-label="The chosen row">
    <header>
      <Mark kind={@ruling.verdict().kind()}/>
      <hgroup aria-live="polite">
        <h2>
          "Row {@row.number}: {words.headline(@ruling.verdict(), studio.names)}"
          <PositionNote number={@ruling.deciding.position}/>
        </h2>
        <p>{words.reason(@ruling.verdict(), studio.limits, studio.names)}</p>
      </hgroup>
      <div class="row tools">
        <button
          data-tip="Plays a tap by itself, and then as this row hears it"
          aria-busy={sound.play.running}
          on.click={sound.play(@row)}
        >
          <Icon name={icons.volume_2}/>"Listen"
        </button>
        <button
          class="ghost icon"
          aria-label="Previous row"
          disabled={@row.number == 1}
          on.click={selection.choose_row(@row.number - 1)}
        >
          <Icon name={icons.chevron_left}/>
        </button>
        <button
          class="ghost icon"
          aria-label="Next row"
          disabled={@row.number == studio.rulings.size}
          on.click={selection.choose_row(@row.number + 1)}
        >
          <Icon name={icons.chevron_right}/>
        </button>
      </div>
    </header>
    if studio.hall.has_several_positions() {
      <h3>
        <Mark kind={@row.verdict.kind()}/>
        "From position {@row.position}: {words.headline(@row.verdict, studio.names)}"
      </h3>
    }
    if @row.hidden_by is some(surface) {
      <p class="alert warning">
        "The direct sound is blocked by {surface.phrase(studio.names)}. Delays and strengths are measured against what it would have been."
      </p>
    }
    <div class="evidence">
      <LargeChart row={@row} limits={studio.limits} span={@span}/>
      <ArrivalTable row={@row} limits={studio.limits}/>
    </div>
  </section>
}

data Arrival {
  id: Int,
  route: Text,
  delay: Milliseconds,
  level: Decibels,
  outcome: Text,
  tone: Text,
}

Arrival is fields.Fields

// The reflections that count come first, and then the blocked paths that would have mattered.
fn arrivals(row: SurveyRow, limits: Limits, names: Names) -> List<Arrival> {
  var found = List<Arrival>()
  for path in row.heard {
    effect = limits.effect_of(path)
    found.push(arrival(found.size, path, names, effect.label, effect.name))
  }

  for lost in row.losses(limits) {
    outcome = "Blocked by {lost.stop.surface.phrase(names)}"
    found.push(arrival(found.size, lost.path, names, outcome, "blocked"))
  }

  found
}

fn arrival(id: Int, path: Reflection, names: Names, outcome: Str, tone: Str) -> Arrival {
  Arrival { id, route: path.route(names), delay: path.delay, level: path.level, outcome, tone }
}

view ArrivalTable(row: SurveyRow, limits: Limits) {
  live columns = [
    column("route", "Path", width: 170),
    column("delay", "Delay", width: 80),
    column("level", "Strength", width: 90),
    column("outcome", "Outcome", width: 165),
  ]
  live table = data_table.table(
    arrivals(row, limits, studio.names),
    it => "{it.id}",
    @columns,
    is_paged: false,
  )

  <data_table.Table
    table={@table}
    label="Arrivals"
    empty="No reflection reaches this row."
    class="arrivals"
  >
    view cell(it, field) {
      match field {
        "route" => "{it.route}"
        "delay" => "{it.delay} ms"
        "level" => "{words.signed(it.level)} dB"
        else => <span class="outcome" data-tone={it.tone}>{it.outcome}</span>
      }
    }
  </data_table.Table>
}

pub view EveryRow() {
  <section class="every-row" aria-labelledby="every-row-title">
    <hgroup>
      <h2 id="every-row-title">"Arrivals in every row"</h2>
      <p>
        "Each chart runs from 0 to {@span} ms. The first stem is the direct sound, and a taller stem is stronger."
      </p>
    </hgroup>
    <div class="cards">
      for ruling in studio.rulings key ruling.row_number() { <RowCard ruling={ruling}/> }
    </div>
  </section>
}

view RowCard(ruling: Ruling) {
  live number = ruling.row_number()

  <button
    class="plain row-card"
    aria-pressed={@number == selection.row_number}
    on.click={
      selection.choose_row(@number)
      Window.scroll_into_view("chosen-row")
    }
  >
    <span class="title"><Mark kind={ruling.verdict().kind()}/><b>"Row {@number}"</b></span>
    <SmallChart row={ruling.deciding} limits={studio.limits} span={@span}/>
    <small>
      {words.headline(ruling.verdict(), studio.names)}
      <PositionNote number={ruling.deciding.position}/>
    </small>
  </button>
}
