// The design that's being worked on, and its history. It's saved in the browser at each change.
import storage
import extra/undo
import ./design/design { Design }
import ./design/samples

pub const design_key = "design"

// Undo would erase another tab's work, so a change from there clears the history.
live saved = storage.slot(design_key, samples.example(), on.outside_change: @history.clear())

var history = undo.History<Design>.new(max_steps: 200)

// What the latest change was part of, such as typing in one field.
var burst: Text? = none

// Which box of the run the model and the pattern show.
var shown_box = 0

pub live design: Design = @saved.value
pub live sizing = @design.sizing
pub live carton = @design.carton()
pub live scheme = @design.scheme
pub live serial = @design.run.serial(min(@shown_box, @design.run.count - 1))
pub live can_undo = @history.can_undo()
pub live can_redo = @history.can_redo()

pub fn show_box(box: Int) { @shown_box = box }

// Changes that follow each other closely, and are `part_of` the same thing, are undone together.
pub fn change(make_change: fn(edit Design), part_of: Text? = none) {
  var changed = copy @design
  make_change(edit changed)
  if changed == @design { return }
  if part_of is none or part_of != @burst or not @can_undo { @history.record(@design) }
  @saved.set(changed)
  @burst = part_of
  end_burst_soon()
}

action end_burst_soon() {
  restart if running

  await sleep(1500ms)
  @burst = none
}

pub fn undo() {
  var undone = copy @design
  if @history.undo(edit undone) { @saved.set(undone) }
  @burst = none
}

pub fn redo() {
  var redone = copy @design
  if @history.redo(edit redone) { @saved.set(redone) }
  @burst = none
}
