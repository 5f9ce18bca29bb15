// The record of what this browser has exported. It's no part of the design, and every tab shares it.
import page
import storage
import ./art/serials { Run, serials_of }
import ./studio

// Each download has a key of its own and is never changed, so no tab can erase another's.
live downloads = storage.records<Run>("exports")

pub live serials = serials_of(@downloads.all.values())

// If this is false, a serial may have been exported though it isn't among `serials`.
pub live is_complete =
  not @downloads.is_loading and not @downloads.is_unavailable and @downloads.unreadable.is_empty()

pub live next_run: Run? = if @is_complete { studio.design.run.next(@serials) } else { none }

pub fn start_next_run() {
  next = copy @next_run else return
  studio.change(design => design.run = copy next)
}

pub fn record(run: Run) { @downloads.set(page.uuid(), run) }
