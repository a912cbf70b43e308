// Which form is open, and the dialog that every form is drawn in.
import widgets/dialog
import ../planner/homecoming
import ../records
import ../rules/layout { Holder, MachineId, PartId, Place, Slot }
import ../rules/station { KindId, Station }
import ./delivery_form { DeliveryForm }
import ./kind_form { KindForm }
import ./machine_form { MachineForm, NewMachineForm }
import ./part_form { PartForm }
import ./position_form { PositionForm }

pub type Form =
  | new_machine
  | machine(MachineId)
  | new_position(Holder)
  | position(Slot)
  | new_part(Place)
  | part(PartId)
  | kind(KindId)
  | delivery

var opened: Form? = none

pub fn open(form: Form) { @opened = form }
pub fn close() { @opened = none }

// Another tab may remove what a form is about, or fill the position that it was going to.
fn still_applies(form: Form, station: Station) -> Bool {
  match form {
    :new_machine => true
    :machine(machine) => station.machines.has(machine)
    :new_position(holder) => station.has_holder(holder)
    :position(slot) => station.positions.has(slot)
    :new_part(:shelf) => true
    :new_part(:fitted(slot)) => station.positions.has(slot) and station.now.occupant(slot) is none
    :part(part) => station.parts.has(part)
    :kind(kind) => station.kinds.has(kind)
    :delivery => not homecoming.shortages(station).is_empty()
  }
}

live is_stale = @opened is some(form) and not still_applies(form, records.current)

pub view OpenForm() {
  task close_if_stale {
    run while @is_stale

    close()
  }

  form = @opened else return

  if @is_stale { return }
  match form {
    :new_machine => <NewMachineForm/>
    :machine(machine) => <MachineForm id={machine}/>
    :new_position(holder) => <PositionForm holder={holder} slot={none}/>
    :position(slot) => <PositionForm holder={slot.holder} slot={slot}/>
    :new_part(place) => <PartForm place={place} id={none}/>
    :part(part) => <PartForm place={records.current.place_of(part)} id={part}/>
    :kind(kind) => <KindForm id={kind}/>
    :delivery => <DeliveryForm/>
  }
}

// What to save for one field. Another tab may have changed it since the form opened, and that
// stands unless it was edited here too.
pub fn merged<T: Equal + Copy>(at_opening: T, entered: T, now: T) -> T {
  merged_as(at_opening, entered, now, () => entered)
}

// The same, for a field that isn't saved just as it's entered. `read` is only called if it was
// edited, so a name that wasn't keeps its spaces, and a type that wasn't is never added.
pub fn merged_as<E: Equal, T: Copy>(at_opening: E, entered: E, now: T, read: fn() -> T) -> T {
  if entered == at_opening { now } else { read() }
}

// A click outside does nothing, so that it can't lose a half-filled form. Cancel sends
// `on.discard`, and Escape doesn't.
pub view Frame(
  title: Str,
  detail: Str = "",
  accept: Str,
  is_valid: Bool,
  children: view(),
  on.submit,
  on.discard,
) {
  <dialog.AlertDialog aria-label={title} on.close={close()}>
    <form
      on.submit={
        if is_valid {
          on.submit()
          close()
        }
      }
    >
      <hgroup>
        <h2>{title}</h2>
        if detail != "" { <p>{detail}</p> }
      </hgroup>
      children()
      <footer>
        <button
          type="button"
          on.click={
            on.discard()
            close()
          }
        >
          "Cancel"
        </button>
        <button class="primary" disabled={not is_valid}>{accept}</button>
      </footer>
    </form>
  </dialog.AlertDialog>
}
