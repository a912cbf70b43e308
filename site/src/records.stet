// The station as it's saved in this browser, and the plan that follows from it.
import storage
import extra/undo
import widgets/dialog
import widgets/toasts
import ./example
import ./planner/outlook { outlook_for }
import ./planner/plan { plan_for }
import ./rules/condition
import ./rules/station { Station }
import ./rules/swap { Swap, keeps_protected }
import ./words

var history = undo.History<Station>.new(max_steps: 100)

// This area outlasts a crash. An Undo after another tab's change would erase that change.
live saved =
  storage.slot("station", example.midwinter, area: :unsent, on.outside_change: @history.clear())

// Earlier versions of the page saved here. It's only read, and only until the first change.
live saved_earlier = storage.slot("station", example.midwinter, on.outside_change: @history.clear())
live is_earlier = @saved.found is none and not @saved.is_unreadable

pub live current = if @is_earlier { @saved_earlier.value } else { @saved.value }

pub live is_unreadable = if @is_earlier {
  @saved_earlier.is_unreadable
} else {
  @saved.is_unreadable
}

pub live is_example = @current.kinds == example.midwinter.kinds
pub live plan = plan_for(@current)
pub live outlooks = Map.of(@current.by_priority(), id => (id, outlook_for(@current, @plan, id)))
pub live planned_moves = @plan.steps().map(step => (step.swap.part, step.swap.to))
pub live can_undo = @history.can_undo()
pub live can_redo = @history.can_redo()

// Makes a change that one Undo takes back, and then shows the notice. It may have to ask first.
pub fn change(make_change: fn(edit Station), notice: Str = "") {
  var next = copy @current
  make_change(edit next)
  apply(next, notice)
}

action apply(next: Station, notice: Text) {
  overlap if running

  shown = copy @current
  if not await is_allowed(shown, next) { return }
  if @current != shown {
    toasts.show("Another tab changed the station meanwhile, so nothing was taken.", kind: :error)
    return
  }

  keep_edit(next)
  if notice != "" { toasts.show(notice) }
}

// This has a name of its own, so that the page's claims can tell an edit from a replacement.
fn keep_edit(next: Station) { replace_with(next) }

// Protection binds the plan. The technician may overrule it, but not by accident.
fn is_allowed(shown: Station, next: Station) -> Bool {
  claim if result { keeps_protected(shown, next) or dialog.confirm returned true }

  names = swap.robbed_machines(shown, next).map(machine => shown.machines[machine].name)
  if names.is_empty() { return true }
  await dialog.confirm(
    "Take a part from {words.listed(names)}?",
    detail: if names.size == 1 {
      "It's marked as protected."
    } else {
      "They're marked as protected."
    },
    accept: "Take it",
    is_destructive: true,
  )
}

// Takes another station in place of this one, as a step that Undo takes back.
pub fn replace_with(next: Station) {
  if next == @current { return }
  @history.record(@current)
  @saved.set(next)
}

pub fn step_back() {
  var next = copy @current
  if @history.undo(edit next) { @saved.set(next) }
}

pub fn step_forward() {
  var next = copy @current
  if @history.redo(edit next) { @saved.set(next) }
}

pub fn running_count(station: Station) -> Int {
  station.machines.count((id, _) => condition.is_working(station, id))
}

pub fn make_swap(planned: Swap) { change((edit station) => planned.make_in(edit station)) }
