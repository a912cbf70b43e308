import widgets/dialog
import widgets/shortcuts { Command }
import widgets/tabs
import widgets/toasts
import widgets/tooltips
import ./forms/forms { OpenForm }
import ./records
import ./screens
import ./views/catalog { Catalog }
import ./views/file_menu
import ./views/masthead { Masthead }
import ./views/spring_list { SpringList }
import ./views/workshop { Workshop }

// Every edit goes through the check for protection. Only opening a file and starting over don't.
claim before records.keep_edit(next) { records.is_allowed(_, next) returned true }
claim never uses records.replace_with except [records.keep_edit, file_menu.switch_to]

type Shortcut = undo | redo

const commands = [
  Command { id: Shortcut.undo, label: "Undo", keys: "mod+z" },
  Command { id: Shortcut.redo, label: "Redo", keys: "mod+shift+z" },
]

view Page() {
  var listener = shortcuts.Listener()

  fn press(key: KeyEvent) {
    shortcut = @listener.press(key, commands) else return
    match shortcut {
      :undo => records.step_back()
      :redo => records.step_forward()
    }
  }

  <div class="page" on.keydown={press(event)}>
    <Masthead/>
    if records.is_unreadable {
      <p class="alert danger" role="alert">
        "The station that was saved in this browser couldn't be read, so this is the example. If you downloaded a copy, open that."
      </p>
    }
    <main>
      <tabs.Panel id="screens" class="screen">
        match screens.shown {
          :workshop => <Workshop/>
          :spring => <SpringList/>
          :kinds => <Catalog/>
        }
      </tabs.Panel>
    </main>
    <OpenForm/>
    <dialog.ConfirmDialog/>
    <toasts.ToastList/>
    <tooltips.Tooltips/>
  </div>
}
