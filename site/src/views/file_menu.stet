// Keeping a copy of the station in a file, and starting over. Undo takes any of these back.
import browser
import icons { Icon }
import json
import uploads
import widgets/dialog
import widgets/menus { Popover }
import widgets/toasts
import ../example
import ../records
import ../rules/station { Station }

pub view FileMenu() {
  <Popover
    class="ghost icon"
    aria-label="Station file"
    data-tip="Save, open or start over"
    popup_label="Station file"
  >
    view label() { <Icon name={icons.folder}/> }
    <div class="choices">
      <p>"The station is saved in this browser as you work."</p>
      <button class="ghost" on.click={download()}>
        <Icon name={icons.download}/>"Download a copy"
      </button>
      <uploads.FileButton
        class="ghost"
        accept=".json"
        multiple={false}
        on.files={for file in value { open_file(file) }}
      >
        <Icon name={icons.upload}/>"Open a copy…"
      </uploads.FileButton>
      <button class="ghost" on.click={switch_to(Station(), "an empty station")}>
        <Icon name={icons.file}/>"Start empty"
      </button>
      <button class="ghost" on.click={switch_to(example.midwinter, "the example")}>
        <Icon name={icons.snowflake}/>"Load the example"
      </button>
    </div>
  </Popover>
}

fn download() {
  menus.close_popover()
  Files.download(File([json.encode(records.current)], "one-good-machine.json"))
}

action open_file(file: File) {
  skip if running

  text = await Files.read_text(file)
  opened = json.try_decode<Station>(text else "") else {
    toasts.show(
      "That file isn't a station that this page can read. Nothing was changed.",
      kind: :error,
    )
    return
  }

  switch_to(opened, "the one in this file")
}

// Undo doesn't outlast a reload, so this asks before it replaces someone's own work.
pub action switch_to(station: Station, description: Text) {
  skip if running

  menus.close_popover()
  has_work = records.current != example.midwinter and records.current != Station()
  if has_work {
    detail = "It will be replaced by {description}. To keep it, download a copy first."
    if not await dialog.confirm(
      "Replace this station?",
      detail: detail,
      accept: "Replace",
      is_destructive: true,
    ) {
      return
    }
  }

  records.replace_with(station)
}
