// The design that's being worked on, and its history. It's saved in the browser at each change.
import json
import storage
import extra/undo
import ./design/design { Design }
import ./design/keeping
import ./design/samples

const design_key = "design"

// A slot copies a text that it can't read to this key, before it saves over it.
const unread_key = "design.unread"

// Undo would erase another tab's work, so a change from there clears the history.
live saved = storage.slot(design_key, samples.example(), on.outside_change: @history.clear())

live replaced = storage.slot("replaced-designs", List<Design>())

// The text of a saved design that couldn't be read, until that's dismissed.
pub var unread: Text? = find_unread()
live other_tabs = storage.watch(design_key, on.outside_change: @unread = find_unread())

var history = undo.History<Design>.new(max_steps: 200)

// What the latest change was part of, such as typing in one field.
var burst: Text? = none

// Which box of the run the model and the pattern show.
var shown_box = 0

pub live design: Design = @saved.value
pub live sizing = @design.sizing
pub live carton = @design.carton()
pub live scheme = @design.scheme
pub live serial = @design.run.serial(min(@shown_box, @design.run.count - 1))
pub live kept: List<Design> = @replaced.value
pub live can_undo = @history.can_undo()
pub live can_redo = @history.can_redo()

pub fn show_box(box: Int) { @shown_box = box }

// Changes that follow each other closely, and are `part_of` the same thing, are undone together.
pub fn change(make_change: fn(edit Design), part_of: Text? = none) {
  var changed = copy @design
  make_change(edit changed)
  if changed == @design { return }
  if part_of is none or part_of != @burst or not @can_undo { @history.record(@design) }
  @saved.set(changed)
  @burst = part_of
  end_burst_soon()
}

action end_burst_soon() {
  restart if running

  await sleep(1500ms)
  @burst = none
}

pub fn undo() {
  var earlier = copy @design
  if @history.undo(edit earlier) { @saved.set(earlier) }
  @burst = none
}

pub fn redo() {
  var later = copy @design
  if @history.redo(edit later) { @saved.set(later) }
  @burst = none
}

// Keeps the design, which is about to be replaced. Returns false if the browser wouldn't store it.
pub fn keep() -> Bool {
  current = copy @design
  if keeping.is_untouched(current) { return true }
  @replaced.change(designs => designs = keeping.with_newest(designs, current))
  not @replaced.has_failed
}

fn unreadable_design() -> Text? {
  text = try Storage.get(:local, design_key)
  if json.try_decode<Design>(text) is none { text } else { none }
}

fn find_unread() -> Text? { unreadable_design() else Storage.get(:local, unread_key) }

// The design on screen is saved over it, or a reload would report it again.
pub fn dismiss_unread() {
  if unreadable_design() is not none { _ = Storage.set(:local, design_key, json.encode(@design)) }
  _ = Storage.set(:local, unread_key, none)
  @unread = none
}
