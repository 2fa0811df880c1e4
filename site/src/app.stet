import widgets/shortcuts { Command }
import widgets/toasts
import widgets/tooltips
import ./state/dragging
import ./state/selection
import ./state/studio
import ./views/drawing { Drawing }
import ./views/figures { Figures }
import ./views/grid { VerdictGrid }
import ./views/hanging { HangingHeights }
import ./views/help { Help }
import ./views/inspector { Inspector }
import ./views/masthead { Masthead }
import ./views/rows { ChosenRow, EveryRow }

type Shortcut = undo | redo | cancel_drag | previous_row | next_row | help

const commands: List<Command<Shortcut>> = [
  Command { id: Shortcut.undo, label: "Undo", keys: "mod+z" },
  Command { id: Shortcut.redo, label: "Redo", keys: "mod+shift+z" },
  Command { id: Shortcut.cancel_drag, label: "Cancel a drag", keys: "escape" },
  Command { id: Shortcut.previous_row, label: "Previous row", keys: "[" },
  Command { id: Shortcut.next_row, label: "Next row", keys: "]" },
  Command { id: Shortcut.help, label: "How it works", keys: "?" },
]

var shows_help = false

fn run(shortcut: Shortcut) {
  match shortcut {
    :undo => studio.undo()
    :redo => studio.redo()
    :cancel_drag => dragging.cancel()
    :previous_row => selection.choose_row(selection.row_number - 1)
    :next_row => selection.choose_row(selection.row_number + 1)
    :help => @shows_help = true
  }
}

view Page() {
  var listener = shortcuts.Listener()

  <div
    class="page"
    on.keydown={if @listener.press(event, commands) is some(shortcut) { run(shortcut) }}
  >
    <Masthead on.help={@shows_help = true}/>
    if studio.is_unreadable {
      <p class="alert danger" role="alert">
        "The design that was kept in this browser can't be read, so this is another one. It may be damaged, or from a newer version of the page. Any change here will take its place."
      </p>
    }
    <main>
      <div class="study">
        <Drawing/>
        if studio.hall.has_several_positions() { <VerdictGrid/> }
        <ChosenRow/>
      </div>
      <Inspector/>
      <EveryRow/>
      <HangingHeights/>
      <Figures/>
    </main>
    if @shows_help {
      <Help on.close={@shows_help = false}><shortcuts.Sheet commands={commands}/></Help>
    }
    <toasts.ToastList/>
    <tooltips.Tooltips/>
  </div>
}
