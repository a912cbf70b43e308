// Moving a part by hand, with everything that's inside it.
import browser
import extra/sortable/dragging
import ../lines
import ../records
import ../rules/dropping
import ../rules/layout { MachineId, PartId, Place, Site, Slot }
import ../words

var lifted: PartId? = none

// The machine or shelf that the pointer is over, and the position.
var site: Site? = none
var under: Slot? = none

pub live drag = dragging.drag<PartId>(
  on.lift: @lifted = value,
  on.follow: aim(),
  on.drop: put_down(),
  on.cancel: @lifted = none,
)

// An Undo or another tab may strike the part off while it's in the air.
live held: PartId? = if @lifted is some(part) and records.current.parts.has(part) {
  part
} else {
  none
}

pub live load: List<PartId> = if @held is some(part) { records.current.contents(part) } else { [] }

pub live openings: List<Slot> = if @held is some(part) {
  dropping.destinations(records.current, part)
} else {
  []
}

pub live landing: Place? = dropping.landing(records.current, try @held, try @site, @under)

pub fn grab(part: PartId, event: PointerEvent) { @drag.begin(part, event.handle) }

fn aim() {
  station = records.current
  element = document.element_from_point(@drag.pointer.x, @drag.pointer.y)
  line = element?.closest("[data-line]")?.get_attribute("data-line")
  @under = station.positions.keys().first_where(slot => lines.slot_id(slot) == line)
  @site = match element?.closest("[data-site]")?.get_attribute("data-site") {
    some("shelf") => Site.shelf
    some(number) => number.to_int().map(it => Site.machine(MachineId(it)))
    none => none
  }
}

fn put_down() {
  aim()
  if @held is some(part) and @landing is some(to) { move(part, to) }
  (@lifted, @site) = (none, none)
}

pub fn move(part: PartId, to: Place) {
  notice = shelving_notice(records.current.now.displaced(part, to))
  records.change((edit station) => station.move(part, to), notice: notice)
}

pub fn shelving_notice(outgoing: PartId?) -> Text {
  part = outgoing else return ""
  "{words.part_name(records.current, part)} went to the shelf."
}

// The label that follows the pointer, and says what a drop would do.
pub view Load() {
  part = @held else return
  inside = @load.size - 1

  <div class="load" style.left="{@drag.pointer.x}px" style.top="{@drag.pointer.y}px">
    <strong>{words.part_name(records.current, part)}</strong>
    if inside > 0 {
      <span>"with {inside.with_noun("part", "parts")} inside"</span>
    }
    if @landing is some(to) {
      <span class="to">"→ {words.path(records.current, to)}"</span>
    } else if @site is some(there) and there != records.current.site_of(part) {
      <span class="nowhere">"Fits nowhere here"</span>
    }
    <WhileHeld/>
  </div>
}

// What goes on for as long as a part is in the air.
view WhileHeld() {
  task give_up {
    await Window.wait_for_key("Escape")
    @drag.stop()
    @lifted = none
  }

  // A machine that's out of sight can be reached by holding the part near the board's edge.
  task scroll {
    var last_frame = await Window.next_frame()
    loop {
      now = await Window.next_frame()
      if document.query_selector(".yard")?.as<HTMLElement>() is some(yard) {
        @drag.scroll_near_edges(yard, now - last_frame)
      }

      last_frame = now
      aim()
    }
  }
}
