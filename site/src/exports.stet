// The record of what this browser has exported. It's no part of the design, and every tab shares
// it.
import page
import storage
import ./art/serials { Run, serials_of }
import ./studio

// Each download has a key of its own and is never changed, so no tab can erase another's.
live downloads = storage.records<Run>("exports")

pub live serials = serials_of(@downloads.all.values())

// If this is false, a serial may have been exported though it isn't among `serials`.
pub live is_complete =
  not @downloads.is_loading and not @downloads.is_unavailable and @downloads.unreadable.is_empty()

// The browser wouldn't store the latest download, so only this tab knows of it.
pub live has_failed = @downloads.has_failed

pub live next_run: Run? = if @is_complete { studio.design.run.next(@serials) } else { none }

pub fn start_next_run() {
  next = copy @next_run else return
  studio.change(design => design.run = copy next)
}

// Returns the key of this download.
pub fn record(run: Run) -> Text {
  key = page.uuid()
  @downloads.set(key, run)
  key
}

// What was exported by every download but those that have these keys.
pub fn serials_apart_from(keys: [Text]) -> Set<Text> {
  var runs = List<Run>()
  for key, run in @downloads.all {
    if not keys.has(key) { runs.push(run) }
  }

  serials_of(runs)
}
