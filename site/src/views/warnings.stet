// Every surface that causes an echo from each position, and the rows that hear it.
import ../rules/warning { warnings }
import ../state/selection
import ../state/studio
import ./picker { PositionNote }
import ./tally { Mark }
import ./words { runs }

live listed = warnings(studio.hall, studio.surveys, studio.limits)

pub view Warnings() {
  <section class="sheet stack warnings" aria-labelledby="warnings-title">
    <h2 id="warnings-title">"Echo warnings"</h2>
    for warning in @listed key (warning.surface, warning.position) {
      <button
        class="plain warning-line"
        on.click={selection.choose_row_from(warning.rows[0], warning.position)}
      >
        <Mark kind={:echo}/>
        <span>
          <b>{warning.surface.label(studio.names)}</b>
          " echoes in {if warning.rows.size == 1 { "row" } else { "rows" }} {runs(warning.rows)}"
          <PositionNote number={warning.position}/>
        </span>
      </button>
    }
    <p class="hint">
      if @listed.is_empty() {
        "No row hears an echo."
      } else {
        "To cure an echo, put a panel across its red path, or give the surface an absorbing finish."
      }
    </p>
  </section>
}
