// The bar along the top of the page.
import icons { Icon }
import widgets/tabs
import ../records
import ../rules/condition
import ../screens { Screen }
import ./file_menu { FileMenu }

pub view Masthead() {
  live away = records.current.parts.count((part, _) => records.current.is_away(part))

  <header class="masthead dark">
    <h1>"One Good Machine"</h1>
    <tabs.Tabs
      id="screens"
      class="screens"
      aria-label="Screens"
      items={Screen.all}
      selected={screens.shown}
      on.select={screens.show(value)}
    >
      view label(screen) {
        {screen.label}
        if screen == :spring and @away > 0 { " " <span class="badge warning">{@away}</span> }
      }
    </tabs.Tabs>
    if not records.current.machines.is_empty() { <Tally/> }
    <div class="tools">
      <button
        class="ghost icon"
        aria-label="Undo"
        data-tip="Undo"
        disabled={not records.can_undo}
        on.click={records.step_back()}
      >
        <Icon name={icons.undo_2}/>
      </button>
      <button
        class="ghost icon"
        aria-label="Redo"
        data-tip="Redo"
        disabled={not records.can_redo}
        on.click={records.step_forward()}
      >
        <Icon name={icons.redo_2}/>
      </button>
      <FileMenu/>
    </div>
  </header>
}

// A lamp for each machine, in order of priority.
view Tally() {
  are_working = records.current.by_priority().map(id => condition.is_working(records.current, id))

  <p class="tally" role="status">
    <span class="lamps" aria-hidden="true">
      for at, is_working in are_working key at { <i class.lit={is_working}></i> }
    </span>
    "{are_working.count(it => it)} of {are_working.size} running"
  </p>
}
