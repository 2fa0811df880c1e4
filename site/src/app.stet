import icons { Icon }
import widgets/shortcuts
import widgets/toasts
import widgets/tooltips
import ./state/dragging
import ./state/studio
import ./views/hanging { HangingHeights }
import ./views/inspector { Inspector }
import ./views/rows { ChosenRow, EveryRow }
import ./views/section { Section }
import ./views/tally { Tally }

type Command = undo | redo | cancel_drag

live commands: List<shortcuts.Command<Command>> = [
  shortcuts.Command { id: Command.undo, label: "Undo", keys: "mod+z" },
  shortcuts.Command { id: Command.redo, label: "Redo", keys: "mod+shift+z" },
  shortcuts.Command { id: Command.cancel_drag, label: "Cancel a drag", keys: "escape" },
]

fn run(command: Command) {
  match command {
    :undo => studio.undo()
    :redo => studio.redo()
    :cancel_drag => dragging.cancel()
  }
}

view Page() {
  var listener = shortcuts.Listener()

  <div class="page" on.keydown={if @listener.press(event, @commands) is some(id) { run(id) }}>
    <header class="masthead">
      <hgroup>
        <h1>"Ceiling Reflector Shaper"</h1>
        <p>"Bend the panels until every row hears an early reflection, and none hears an echo."</p>
      </hgroup>
      <div class="row tools">
        <button
          class="ghost icon"
          aria-label="Undo"
          data-tip="Undo"
          disabled={not studio.can_undo}
          on.click={studio.undo()}
        >
          <Icon name={icons.undo_2}/>
        </button>
        <button
          class="ghost icon"
          aria-label="Redo"
          data-tip="Redo"
          disabled={not studio.can_redo}
          on.click={studio.redo()}
        >
          <Icon name={icons.redo_2}/>
        </button>
      </div>
    </header>
    <main>
      <section class="stage" aria-label="Drawing">
        <header><Tally rows={studio.rows}/></header>
        <Section/>
      </section>
      <ChosenRow/>
      <Inspector/>
      <EveryRow/>
      <HangingHeights/>
    </main>
    <toasts.ToastList/>
    <tooltips.Tooltips/>
  </div>
}
