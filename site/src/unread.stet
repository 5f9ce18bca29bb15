// A saved design that couldn't be read. It's held until it's dismissed, so that it can be
// downloaded.
import json
import storage
import ./design/design { Design }
import ./studio { design_key }

// A slot copies a text that it can't read to this key, before it saves over it.
const unread_key = "design.unread"

pub var text: Text? = find()

// Nothing reads this. Declaring it starts the watch, by which the notice comes and goes when
// another tab writes either key, since both begin with `design_key`.
live other_tabs = storage.watch(design_key, on.outside_change: @text = find())

fn find() -> Text? { not_yet_saved_over() else Storage.get(:local, unread_key) }

fn not_yet_saved_over() -> Text? {
  saved = try Storage.get(:local, design_key)
  if json.try_decode<Design>(saved) is none { saved } else { none }
}

// The design on screen is saved over it, or a reload would report it again.
pub fn dismiss() {
  if not_yet_saved_over() is not none {
    _ = Storage.set(:local, design_key, json.encode(studio.design))
  }

  _ = Storage.set(:local, unread_key, none)
  @text = none
}
