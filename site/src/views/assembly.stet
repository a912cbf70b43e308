// The outline of a machine, or of a part on the shelf.
import extra/tree_view
import extra/viewers/trees
import ../lines { Line }
import ../records
import ../rules/condition
import ../rules/layout { PartId, Place }
import ../rules/station { Station }
import ../words
import ./carrying
import ./line_menu { LineMenu }
import ./spotlight

pub view Assembly(label: Str, shown: List<Line>) {
  // Branches are open unless they've been folded, so that a module arrives with its pieces in view.
  var folded = List<Text>()
  var menu_line: Text? = none

  live branches =
    shown.filter(line => shown.any(other => other.parent == line.id)).map(line => line.id)
  live content = trees.from_records(
    shown,
    line => trees.Item { id: line.id, label: line.label },
    line => line.parent,
  )
  live tree = tree_view.tree(
    @content,
    open: @branches.filter(id => not @folded.has(id)),
    selects_branches: true,
    on.select: @menu_line = value,
    on.open: @folded = @branches.filter(id => not value.has(id)),
  )

  <tree_view.Rows tree={@tree} label={label} class="assembly">
    view row(row) {
      line = shown.first_where(it => it.id == row.id) else return
      <tree_view.TreeRow
        tree={@tree}
        row={row}
        class="line"
        class.spotlit={spotlight.ends is some((from, to)) and (line.id == from or line.id == to)}
        class.carried={line.part is some(part) and carrying.load.has(part)}
        class.opening={line.place is :fitted(slot) and carrying.openings.has(slot)}
        class.landing={line.place != :shelf and carrying.landing == line.place}
        on.pointerdown={if line.part is some(part) { carrying.grab(part, event) }}
        data-line={line.id}
        data-state={state_of(records.current, line)}
      >
        <LineText line={line}/>
      </tree_view.TreeRow>
    }
  </tree_view.Rows>
  if shown.first_where(line => line.id == @menu_line) is some(line) {
    <LineMenu line={line} on.close={@menu_line = none}/>
  }
}

// How wide an outline has to be, in rem, to have room for a long word at its deepest level.
pub fn least_width(shown: [Line]) -> F64 { 8.5 + F64(shown.map(line => line.depth).max() else 0) }

table State | label: Str {
  sound     | ""
  failed    | "failed"
  replaced  | "replaced"
  empty     | "missing"
  lent      | "lent"
  shelved   | "on shelf"
  misfit    | "wrong type"
  // The part itself is sound, but not all of its pieces are.
  ailing    | ""
}

fn state_of(station: Station, line: Line) -> State {
  part = line.part else return state_of_gap(station, line.place)
  if station.replaced.has(part) { return :replaced }
  if station.parts[part].is_failed { return :failed }
  if line.place is :fitted(slot) and not station.fits(part, slot) { return :misfit }
  if condition.faults(station, :part(part)).is_empty() { :sound } else { :ailing }
}

// An empty position says where its own part has gone.
fn state_of_gap(station: Station, place: Place) -> State {
  :fitted(slot) = place else return :empty
  own = station.home.occupant(slot) else return :empty
  if station.site_of(own) == :shelf { :shelved } else { :lent }
}

view LineText(line: Line) {
  state = state_of(records.current, line)
  is_optional = line.place is :fitted(slot) and not records.current.positions[slot].is_required

  <span class="line-text" class.optional={is_optional}>
    <span class="name">{line.label}</span>
    if is_optional { <span class="sr-only">" (optional)"</span> }
    if state.label != "" { " " <span class="fault">{state.label}</span> }
    <span class="numbers">
      <SwapMarks line={line}/>
      if line.part is some(part) { " " <Tag part={part}/> }
    </span>
  </span>
}

view Tag(part: PartId) {
  station = records.current
  is_away = station.is_away(part)

  <span
    class="tag"
    class.away={is_away}
    data-tip={
      if is_away {
        "Home: {words.path(station.restored(), station.home.spots[part].place)}"
      }
    }
  >
    {words.tag(part)}
  </span>
}

// The numbers of the swaps that take this line's part, or fill its position. The plan says the same
// in words, so the style sheet draws them and a screen reader skips them.
view SwapMarks(line: Line) {
  <span class="marks" aria-hidden="true">
    for at, (part, to) in records.planned_moves key at {
      if part == line.part {
        <i class="step-number" data-gives={at + 1} data-tip="Swap {at + 1} takes this part"></i>
      }
      if to == line.place and to != :shelf {
        <i class="step-number" data-takes={at + 1} data-tip="Swap {at + 1} fills this position"></i>
      }
    }
  </span>
}
