// The earlier designs, which starting or opening another has taken off the screen. Every tab shares
// them.
import storage
import ./design/design { Design }
import ./design/earlier_list { is_untouched, with_newest }
import ./studio

// People's lists are stored under this key, so it can't be renamed.
live saved = storage.slot("replaced-designs", List<Design>())

pub live designs: List<Design> = @saved.value

// Adds the design that's on screen. Returns false if the browser wouldn't store it.
pub fn add_current() -> Bool {
  current = copy studio.design
  if is_untouched(current) { return true }
  @saved.change(list => list = with_newest(list, current))
  not @saved.has_failed
}
