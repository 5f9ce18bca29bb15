// How many boxes there are, and their serial numbers.
import icons { Icon }
import ../exports
import ../studio
import ../viewer
import ./fields { EntryInput }

pub view RunPanel() {
  live run = studio.design.run

  <h2>"This run"</h2>
  <div class="fields">
    <label class="count">"Boxes" <EntryInput field={:boxes} type="number"/></label>
    <label>
      "Prefix"
      <EntryInput field={:prefix} autocapitalize="characters" spellcheck="false"/>
    </label>
    <label>"First number" <EntryInput field={:first_number} type="number"/></label>
  </div>
  <h2>"Serial numbers"</h2>
  <p class="hint">"Choose one to see that box. A tick means that it was exported."</p>
  <div class="fields serials">
    for box, serial in @run.serials() key box {
      was_exported = exports.serials.has(serial)
      <button
        class="choice"
        class.exported={was_exported}
        aria-description={if was_exported { "Exported" } else { none }}
        aria-pressed={serial == studio.serial}
        on.click={show_box(box)}
      >
        {serial}
        if was_exported { <Icon name={icons.check}/> }
      </button>
    }
  </div>
  if exports.next_run is some(next) {
    <h2>"Printed these?"</h2>
    <button on.click={exports.start_next_run()}>"Start the next run at {next.serial(0)}"</button>
  }
}

// Turns the model to the box's serial label.
fn show_box(box: Int) {
  studio.show_box(box)
  for block in studio.design.blocks.all {
    if block.is_serial() and block.position_on(studio.sizing.style) is some(position) {
      return viewer.look_at(position.face)
    }
  }
}
