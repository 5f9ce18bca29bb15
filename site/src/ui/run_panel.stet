// How many boxes there are, and their serial numbers.
import icons { Icon }
import ../art/serials { BoxCount, FirstNumber, Prefix, highest_first, largest_run, longest_prefix }
import ../exports
import ../studio { change }
import ../viewer
import ./fields { EntryInput, Problem }

pub view RunPanel() {
  var problem: Text? = none
  live run = studio.design.run

  fn set_count(typed: Str) {
    count =
      BoxCount.of(typed.to_int() else -1) else return refuse("A run has 1 to {largest_run} boxes.")
    @problem = none
    change(it => it.run.count = count)
  }

  fn set_prefix(typed: Str) {
    prefix = Prefix.of(typed.trim().upper_ascii()) else return refuse(
      "A prefix has up to {longest_prefix} letters from A to Z, digits and dashes, and can't start with a dash."
    )
    @problem = none
    change(it => it.run.prefix = copy prefix)
  }

  fn set_first(typed: Str) {
    first = FirstNumber.of(typed.to_int() else -1) else return refuse(
      "The first number is a whole number from 0 to {highest_first.with_commas()}."
    )
    @problem = none
    change(it => it.run.first = first)
  }

  fn refuse(reason: Str) { @problem = "{reason} The run hasn't changed." }

  <h2>"This run"</h2>
  <div class="fields">
    <label class="count">
      "Boxes" <EntryInput type="number" in_use="{@run.count}" on.enter={set_count(value)}/>
    </label>
    <label>
      "Prefix"
      <EntryInput
        autocapitalize="characters"
        spellcheck="false"
        in_use="{@run.prefix}"
        on.enter={set_prefix(value)}
      />
    </label>
    <label>
      "First number" <EntryInput type="number" in_use="{@run.first}" on.enter={set_first(value)}/>
    </label>
    if @problem is some(message) { <Problem>{message}</Problem> }
  </div>
  <h2>"Serial numbers"</h2>
  <p class="hint">"Choose one to see that box. A tick means that it was exported."</p>
  <div class="fields serials">
    for box, serial in @run.serials() key box {
      was_exported = exports.serials.has(serial)
      <button
        class="choice"
        class.exported={was_exported}
        aria-description={if was_exported { "Exported" } else { none }}
        aria-pressed={serial == studio.serial}
        on.click={show_box(box)}
      >
        {serial}
        if was_exported { <Icon name={icons.check}/> }
      </button>
    }
  </div>
  if exports.next_run is some(next) {
    <h2>"Printed these?"</h2>
    <button on.click={exports.start_next_run()}>"Start the next run at {next.serial(0)}"</button>
  }
}

// Turns the model to the box's serial label.
fn show_box(box: Int) {
  studio.show_box(box)
  for block in studio.design.blocks.all {
    if block.is_serial() and block.position_on(studio.carton.style) is some(position) {
      return viewer.look_at(position.face)
    }
  }
}
