// Starts a new design, or keeps one in a file.
import icons { Icon }
import json
import uploads
import widgets/menus { Menu, MenuItem }
import widgets/toasts
import ../art/design { Design }
import ../art/samples
import ../editor
import ../studio

pub view DesignMenu(on.help) {
  <uploads.FileButton
    class="ghost icon"
    accept=".json"
    multiple={false}
    aria-label="Open a design"
    data-tip="Open a design"
    on.files={for file in value { open(file) }}
  >
    <Icon name={icons.folder_open}/>
  </uploads.FileButton>
  <Menu class="ghost icon" aria-label="More">
    view label() { <Icon name={icons.ellipsis}/> }
    <MenuItem on.click={save()}>"Save the design as a file"</MenuItem>
    <MenuItem on.click={start_from(samples.blank())}>"Start a blank box"</MenuItem>
    <MenuItem on.click={start_from(samples.example())}>"Start from the example"</MenuItem>
    <MenuItem on.click={on.help()}>"Keyboard shortcuts"</MenuItem>
  </Menu>
}

fn save() {
  name = "{studio.design.file_stem()}.box.json"
  Files.download(Files.from_bytes(name, "application/json", json.encode(studio.design)))
}

action open(file: File) {
  queue if running

  text = (await Files.read_text(file)) else ""
  match json.try_decode<Design>(text) {
    some(opened) => start_from(opened)
    none => toasts.show("That file isn't a design that was saved from this page.", kind: :error)
  }
}

fn start_from(other: Design) {
  if other != studio.design {
    toasts.show("Undo brings back the design that you had before.")
  }

  studio.change(design => design = copy other)
  editor.deselect()
  editor.open(:box)
}
