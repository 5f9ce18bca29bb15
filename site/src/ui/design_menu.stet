// Starts a new design, goes back to an earlier one, or saves one as a file.
import icons { Icon }
import json
import uploads
import widgets/dialog
import widgets/menus { Menu, MenuItem }
import widgets/toasts
import ../design/design { Design }
import ../design/earlier_list { most_earlier }
import ../design/samples
import ../earlier
import ../editor
import ../files/names { design_file }
import ../geometry/plane { in_mm }
import ../studio

pub view DesignMenu(on.help) {
  var shows_earlier = false

  fn go_back_to(design: Design) {
    @shows_earlier = false
    start_from(design)
  }

  <uploads.FileButton
    class="ghost icon"
    accept=".json"
    multiple={false}
    aria-label="Open a design"
    data-tip="Open a design"
    on.files={for file in value { open(file) }}
  >
    <Icon name={icons.folder_open}/>
  </uploads.FileButton>
  <Menu class="ghost icon" aria-label="More">
    view label() { <Icon name={icons.ellipsis}/> }
    <MenuItem on.click={save()}>"Save the design as a file"</MenuItem>
    <MenuItem on.click={start_from(samples.blank())}>"Start a blank box"</MenuItem>
    <MenuItem on.click={start_from(samples.example())}>"Start from the example"</MenuItem>
    <MenuItem on.click={@shows_earlier = true}>"Earlier designs"</MenuItem>
    <MenuItem on.click={on.help()}>"Keyboard shortcuts"</MenuItem>
  </Menu>
  if @shows_earlier {
    <EarlierDialog on.choose={go_back_to(value)} on.close={@shows_earlier = false}/>
  }
}

view EarlierDialog(on.choose: Design, on.close) {
  <dialog.Dialog aria-label="Earlier designs" on.close={on.close()}>
    <div class="stack">
      <hgroup>
        <h2>"Earlier designs"</h2>
        <p>
          "Starting or opening a design keeps the one that it replaces. The last {most_earlier} are here, newest first."
        </p>
      </hgroup>
      if earlier.designs.is_empty() {
        <p class="empty">"There are none."</p>
      } else {
        <ul class="earlier stack">
          for i, design in earlier.designs key i {
            size = design.sizing
            <li>
              <button on.click={on.choose(design)}>
                "{design.title()}, {in_mm(size.width)} × {in_mm(size.height)} × {in_mm(size.depth)} mm"
              </button>
            </li>
          }
        </ul>
      }
      <button class="ghost" on.click={on.close()}>"Close"</button>
    </div>
  </dialog.Dialog>
}

fn save() {
  name = design_file(studio.design)
  Files.download(Files.from_bytes(name, "application/json", json.encode(studio.design)))
}

action open(file: File) {
  queue if running

  text = (await Files.read_text(file)) else ""
  match json.try_decode<Design>(text) {
    some(opened) => start_from(opened)
    none => toasts.show("That file isn't a design that was saved from this page.", kind: :error)
  }
}

// Every way of replacing the design comes here, so that none of them loses it.
action start_from(other: Design) {
  queue if running

  await editor.finish_entry()
  if not earlier.add_current() {
    goes_on = await dialog.confirm(
      "This browser couldn't keep your design",
      detail: "Its storage is full or turned off.",
      accept: "Save it as a file and go on",
    )
    if not goes_on { return }
    save()
  }

  if other != studio.design {
    toasts.show("Undo brings back the design that you had before.")
  }

  studio.change(design => design = copy other)
  editor.deselect()
  editor.open(:box)
}
