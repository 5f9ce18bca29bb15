// How many boxes there are, and their serial numbers.
import icons { Icon }
import ../art/entry { Field }
import ../exports
import ../studio
import ../viewer
import ./fields { EntryInput, Problem }

pub view RunPanel() {
  var problem: Text? = none
  live run = studio.design.run

  fn finish(field: Field, is_taken: Bool) {
    @problem = if is_taken { none } else { field.refusal(studio.design) }
  }

  <h2>"This run"</h2>
  <div class="fields">
    <label class="count">
      "Boxes" <EntryInput type="number" field={:boxes} on.finish={finish(:boxes, value)}/>
    </label>
    <label>
      "Prefix"
      <EntryInput
        autocapitalize="characters"
        spellcheck="false"
        field={:prefix}
        on.finish={finish(:prefix, value)}
      />
    </label>
    <label>
      "First number"
      <EntryInput type="number" field={:first_number} on.finish={finish(:first_number, value)}/>
    </label>
    if @problem is some(message) { <Problem>{message}</Problem> }
  </div>
  <h2>"Serial numbers"</h2>
  <p class="hint">"Choose one to see that box. A tick means that it was exported."</p>
  <div class="fields serials">
    for box, serial in @run.serials() key box {
      was_exported = exports.serials.has(serial)
      <button
        class="choice"
        class.exported={was_exported}
        aria-description={if was_exported { "Exported" } else { none }}
        aria-pressed={serial == studio.serial}
        on.click={show_box(box)}
      >
        {serial}
        if was_exported { <Icon name={icons.check}/> }
      </button>
    }
  </div>
  if exports.next_run is some(next) {
    <h2>"Printed these?"</h2>
    <button on.click={exports.start_next_run()}>"Start the next run at {next.serial(0)}"</button>
  }
}

// Turns the model to the box's serial label.
fn show_box(box: Int) {
  studio.show_box(box)
  for block in studio.design.blocks.all {
    if block.is_serial() and block.position_on(studio.carton.style) is some(position) {
      return viewer.look_at(position.face)
    }
  }
}
