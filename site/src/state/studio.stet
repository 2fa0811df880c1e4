// The design on the page, its history, and what each row hears in it.
import storage
import extra/undo { History }
import widgets/toasts
import ../rules/change { checked }
import ../rules/design { Design }
import ../rules/examples { Example }
import ../rules/hall { Hall, Plan }
import ../rules/panel { Names }
import ../rules/position { Number, most_positions }
import ../rules/ruling
import ../rules/survey { Survey, survey }

// Earlier versions of the page kept the design here. It stands in until the first change.
live inherited = storage.slot("design", Design { hall: Example.first_sketch.hall() })

// This area outlasts a browser that's killed.
live saved =
  storage.slot("design", @inherited.value, area: :unsent, on.outside_change: forget_history())

// Whether the page is showing something else, because what was kept isn't a design that it knows.
pub live is_unreadable = @saved.is_unreadable or (@saved.found is none and @inherited.is_unreadable)

var history = History<Design>.new()

// During a drag this stands in for the saved hall. Any other change ends it.
pub var draft: Hall? = none

pub live hall = @draft else @saved.value.hall
pub live limits = @saved.value.limits
pub live design = Design { hall: @hall, limits: @limits }

// A drag leaves this as it is, so wording that reads it isn't worked out again in each frame.
pub live names = Names(@hall.panels)

// Each position is surveyed by itself, so that dragging one costs no more than it would alone.
helper surveyor(number: Number) {
  live alone = @hall.alone(number)
  pub live found = @alone.position(number).map(position => survey(@alone, position, @limits))
}

// Stet can't make helpers in a loop, so each number has a line here.
live first = surveyor(1)
live second = surveyor(2)
live third = surveyor(3)
live fourth = surveyor(4)

pub live surveys = in_use([@first.found, @second.found, @third.found, @fourth.found])

// The array's size has the compiler check that there's a surveyor for every number.
fn in_use(by_number: [Survey?; most_positions]) -> List<Survey> {
  by_number.filter_map(found => found)
}

pub live rulings = ruling.rulings(@surveys)

pub live can_undo = @history.can_undo()
pub live can_redo = @history.can_redo()

// Makes a change as one step that can be undone, or as more of the last step. If this returns false
// it wasn't made, and the person has been told why.
pub fn change(next: Design, continues_last_step: Bool = false) -> ignorable Bool {
  if not catch_up() { return false }
  if next != @saved.value {
    if not continues_last_step or @can_redo or not @can_undo { @history.record(@saved.value) }
    @saved.set(next)
  }

  @draft = none
  true
}

pub fn change_hall(next: Hall, continues_last_step: Bool = false) -> ignorable Bool {
  change(Design { hall: next, limits: @limits }, continues_last_step: continues_last_step)
}

// Changes to this plan, or else says what's wrong with it and returns false.
pub fn propose(plan: Plan) -> ignorable Bool {
  change_hall(checked(@hall, plan)) catch e {
    toasts.show(e.reason, kind: :warning)
    false
  }
}

pub fn set_draft(next: Hall?) { @draft = next }

pub fn undo() {
  if not catch_up() { return }
  var restored = copy @saved.value
  if @history.undo(edit restored) { @saved.set(restored) }
  @draft = none
}

pub fn redo() {
  if not catch_up() { return }
  var restored = copy @saved.value
  if @history.redo(edit restored) { @saved.set(restored) }
  @draft = none
}

// A tab that's frozen doesn't hear what the others save. This takes in what it missed, and returns
// whether the page was already showing the newest design.
fn catch_up() -> Bool {
  shown = copy @saved.value
  @saved.read_again()
  if @saved.value == shown { return true }
  forget_history()
  toasts.show(
    "The design was changed in another tab, so here it is. Try that again.",
    kind: :warning,
  )
  false
}

// Another tab has changed the design, and undoing would erase its work.
fn forget_history() {
  @history.clear()
  @draft = none
}
