// The table of hanging heights.
import browser
import fields
import icons { Icon }
import extra/data_table { column }
import ../rules/hanger { Hanger }
import ../rules/schedule { Hanging, schedule }
import ../rules/spreadsheet { to_csv }
import ../rules/vector { Meters, in_meters }
import ../state/studio
import ./words { runs }

live hangings = schedule(studio.hall, studio.surveys, studio.limits)

data Line {
  name: Text,
  shape: Text,
  front: Hanger,
  middle: Hanger,
  rear: Hanger,
  headroom: Meters,
  warning: Text?,
  helps: Text,
  echoes: Text,
}

Line is fields.Fields

fn line_for(it: Hanging) -> Line {
  Line {
    name: it.panel.label(),
    shape: "{in_meters(it.panel.chord())} m. {it.panel.shape()}",
    front: it.front,
    middle: it.middle,
    rear: it.rear,
    headroom: it.headroom,
    warning: it.lowness()?.label,
    helps: if it.helped_rows.is_empty() { "None" } else { runs(it.helped_rows) },
    echoes: if it.echoed_rows.is_empty() { "None" } else { runs(it.echoed_rows) },
  }
}

pub view HangingHeights() {
  live columns = [
    column("name", "Panel"),
    column("front.height", "Front end"),
    column("middle.height", "Middle"),
    column("rear.height", "Rear end"),
    column("headroom", "Headroom"),
    column("helps", "Helps rows", sortable: false),
    column("echoes", "Echoes in rows", sortable: false),
  ]
  live table = data_table.table(@hangings.map(line_for), it => it.name, @columns)

  <section class="sheet hanging" aria-labelledby="hanging-title">
    <header>
      <hgroup>
        <h2 id="hanging-title">"Hanging heights"</h2>
        <p>
          "Heights are above the floor of row 1, distances are from the front wall, and rods hang from the roof."
        </p>
      </hgroup>
      <button
        disabled={@hangings.is_empty()}
        on.click={Files.download(File([to_csv(@hangings)], "hanging-heights.csv"))}
      >
        <Icon name={icons.download}/>"Download CSV"
      </button>
    </header>
    <data_table.Table table={@table} label="Hanging heights" empty="There are no panels to hang.">
      view cell(line, field) { <Cell line={line} field={field}/> }
    </data_table.Table>
  </section>
}

view Cell(line: Line, field: Str) {
  <div>
    match field {
      "name" => {
        <b>{line.name}</b>
        <small>{line.shape}</small>
      }
      "front.height" => <Height hanger={line.front}/>
      "middle.height" => <Height hanger={line.middle}/>
      "rear.height" => <Height hanger={line.rear}/>
      "headroom" => {
        "{line.headroom} m"
        if line.warning is some(warning) { <small class="danger">{warning}</small> }
      }
      "helps" => "{line.helps}"
      else => "{line.echoes}"
    }
  </div>
}

view Height(hanger: Hanger) {
  <b>"{hanger.height} m"</b>
  <small>
    <span class="unbroken">"at {hanger.along} m,"</span>
    " "
    <span class="unbroken">"rod {hanger.rod} m"</span>
  </small>
  if hanger.warning(studio.names) is some(warning) { <small class="danger">{warning}</small> }
}
