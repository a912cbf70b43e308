// The station as it's saved in this browser, and the plan that follows from it.
import storage
import extra/undo
import widgets/dialog
import ./example
import ./planner/plan { plan_for }
import ./rules/condition
import ./rules/station { Station }
import ./rules/swap { Swap, keeps_protected }

var history = undo.History<Station>.new(max_steps: 100)

// An Undo after another tab's change would erase that change.
live saved = storage.slot("station", example.midwinter, on.outside_change: @history.clear())

pub live current = @saved.value
pub live is_unreadable = @saved.is_unreadable
pub live is_example = @current.kinds == example.midwinter.kinds
pub live proposal = plan_for(@current)
pub live planned_moves = @proposal.steps().map(step => (step.swap.part, step.swap.to))
pub live can_undo = @history.can_undo()
pub live can_redo = @history.can_redo()

// Makes a change that one Undo takes back.
pub fn change(make_change: fn(edit Station)) {
  var next = copy @current
  make_change(edit next)
  apply(@current, next)
}

// Protection binds the plan. The technician may overrule it, but not by accident.
action apply(shown: Station, next: Station) {
  overlap if running

  claim before replace_with(kept) { keeps_protected(shown, kept) or dialog.confirm returned true }

  replace_with(next)
}

// Takes another station in place of this one, as a step that Undo takes back.
pub fn replace_with(next: Station) {
  if next == @current { return }
  @history.record(@current)
  @saved.set(next)
}

pub fn step_back() {
  var next = copy @current
  if @history.undo(edit next) { @saved.set(next) }
}

pub fn step_forward() {
  var next = copy @current
  if @history.redo(edit next) { @saved.set(next) }
}

pub fn running_count(station: Station) -> Int {
  station.machines.count((id, _) => condition.is_working(station, id))
}

pub fn make_swap(planned: Swap) { change((edit station) => planned.make_in(edit station)) }
