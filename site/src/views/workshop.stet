// The board with the plan beside it, or below it in a narrow window.
import extra/panes { Pane, Panes }
import ./board { Board }
import ./plan_panel { PlanPanel }

// The style sheets change over at the same width.
const wide_window = "(min-width: 900px)"

const side_by_side = [
  Pane { label: "Machines", least: 440 },
  Pane { label: "Plan", size: 340, least: 280 },
]

pub view Workshop() {
  var is_wide = Window.matches_media(wide_window)

  task follow_window {
    loop {
      await Window.wait_for(["resize"])
      @is_wide = Window.matches_media(wide_window)
    }
  }

  if @is_wide {
    <Panes panes={side_by_side}>
      view pane(index) {
        if index == 0 { <Board/> } else { <PlanPanel/> }
      }
    </Panes>
  } else {
    <div><Board/></div>
    <div><PlanPanel/></div>
  }
}
