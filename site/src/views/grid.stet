// Each position's own verdict in each row.
import fields
import extra/data_table { column }
import ../rules/position { Number }
import ../state/selection
import ../state/studio
import ./tally { Mark }
import ./words

data Line { position: Number }
Line is fields.Fields

pub view VerdictGrid() {
  live row_count = studio.hall.seating.rows
  live columns = [column("position", "Row", sortable: false)]
    + List.filled_by(@row_count, i => column("{i + 1}", "{i + 1}", has_data: false))
  live lines = studio.surveys.map(it => Line { position: it.position })
  live table = data_table.table(@lines, it => "{it.position}", @columns)

  <section class="sheet verdict-grid" aria-labelledby="grid-title">
    <hgroup>
      <h2 id="grid-title">"From each position"</h2>
      <p>"Each position is judged alone, and a row gets the worst of its verdicts."</p>
    </hgroup>
    <data_table.Table
      table={@table}
      label="Verdicts by position and row"
      cards={false}
      class="pin-first"
    >
      view cell(line, field) {
        if field.to_int() is some(number) {
          <GridMark position={line.position} number={number}/>
        } else {
          "Position {line.position}"
        }
      }
    </data_table.Table>
  </section>
}

view GridMark(position: Number, number: Int) {
  live verdict =
    studio.surveys.first_where(it => it.position == position)?.rows.get(number - 1)?.verdict
  own = @verdict else return
  label = "Row {number} from position {position}: {words.headline(own, studio.names)}"

  <button
    class="plain"
    aria-label={label}
    data-tip={label}
    aria-pressed={number == selection.row_number and position == selection.position.number}
    on.click={selection.choose_row_from(number, position)}
  >
    <Mark kind={own.kind()}/>
  </button>
}
