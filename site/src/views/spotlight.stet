// An arrow across the board for the swap that's being pointed at.
import page
import ../lines
import ../records
import ../rules/layout { PartId, Place }

var shown: (PartId, Place)? = none

pub fn show(part: PartId, to: Place) { @shown = (part, to) }
pub fn hide() { @shown = none }

// The two lines that the arrow joins. There are none once the swap has left the plan.
pub live ends: (Text, Text)? = {
  (part, to) = try @shown
  is_planned = records.planned_moves.has((part, to))
  if is_planned and to is :fitted(slot) {
    (lines.part_id(records.current, part), lines.slot_id(slot))
  } else {
    none
  }
}

pub view Arrow() {
  var curve: Text? = none

  // The board may be scrolled or resized at any time, so the ends are measured on each frame.
  task follow {
    restart on @ends

    @curve = none
    (from, to) = copy (@ends else return)
    loop {
      _ = await Window.next_frame()
      @curve = curve_between(from, to)
    }
  }

  if @curve is some(path) {
    <svg class="arrow" aria-hidden="true">
      <marker
        id="arrowhead"
        viewBox="0 0 8 8"
        refX="5"
        refY="4"
        markerWidth="4"
        markerHeight="4"
        orient="auto"
      >
        <path d="M0 0l8 4-8 4z"/>
      </marker>
      <path class="halo" d={path}/>
      <path class="shaft" d={path} marker-end="url(#arrowhead)"/>
    </svg>
  }
}

// It's none if either line is folded away.
fn curve_between(from: Str, to: Str) -> Text? {
  board = try page.rect(".board")
  start = try page.rect("[data-line={from}]")
  end = try page.rect("[data-line={to}]")

  // The arrow leaves by the side that faces its target. Within a column, it loops out to the right.
  (leaves, arrives) = if end.x >= start.x + start.width {
    (1.0, -1.0)
  } else if start.x >= end.x + end.width {
    (-1.0, 1.0)
  } else {
    (1.0, 1.0)
  }

  (x1, y1) = edge(start, leaves, board)
  (x2, y2) = edge(end, arrives, board)
  bend = max((x2 - x1).abs() / 2.5, 50.0)
  arch = (x2 - x1).abs() / 7.0
  "M{x1} {y1}C{x1 + leaves * bend} {y1 - arch} {x2 + arrives * bend} {y2 - arch} {x2} {y2}"
}

// The middle of a line's left or right side, measured from the board's corner.
fn edge(line: page.Rect, side: F64, board: page.Rect) -> (F64, F64) {
  (line.x + line.width * (1.0 + side) / 2.0 - board.x, line.y + line.height / 2.0 - board.y)
}
