// Draws sessions in two tabs, and checks the earlier designs against a plain list.
import json
import random
import test_tabs { wait }
import ./design/design { Design }
import ./design/samples
import ./page_helpers { choose, design_on_screen, earlier_designs, enter, open_file, open_still }

with test_tabs

type Step = start_blank | start_example | open_a_file | open_earlier | undo | reload

test "a design that's replaced, by any means, can be had back until five others are kept" {
  set_time_limit(480s)
  var rng = random.new(each(1, 2, 3)), earlier = List<Design>()
  tabs = [open_still(), open_still()]
  for _ in 0..30 {
    tab = tabs[rng.below(2)]
    if rng.below(3) > 0 { enter(tab, "Width", "{66 + rng.below(8)}") }
    (before, step) = (design_on_screen(tab), Step.all[rng.below(Step.all.size)])
    var wanted = samples.example()
    match step {
      :start_example => choose(tab, "Start from the example")
      :start_blank => {
        wanted = samples.blank()
        choose(tab, "Start a blank box")
      }
      :open_a_file => {
        wanted.sizing.width += 1000 * rng.below(8)
        open_file(tab, json.encode(wanted))
        wait(100ms)
      }
      :open_earlier => {
        listed = latest_five(earlier)
        if listed.is_empty() { continue }
        wanted = copy listed[rng.below(listed.size)]
        choose(tab, "Earlier designs")
        tab.click(caption(wanted))
      }
      :undo => if tab.is_enabled("Undo") { tab.click("Undo") }
      :reload => tab.reload()
    }

    if step is not (:undo | :reload) {
      expect design_on_screen(tab) == wanted
      earlier.push(before)
    }

    expect earlier_designs(tabs[rng.below(2)]) == latest_five(earlier).map(caption)
  }

  // Otherwise the session was too tame to fill the list.
  expect latest_five(earlier).size == 5
}

fn latest_five(earlier: [Design]) -> List<Design> {
  var found = List<Design>()
  for design in earlier.reversed() {
    if design == samples.example() or design == samples.blank() { continue }
    if found.size < 5 and not found.has(design) { found.push(design) }
  }

  found
}

fn caption(design: Design) -> Text {
  name = if design.run.prefix == "WREN-" { "Wren" } else { "Unnamed box" }
  "{name}, {design.sizing.width / 1000} × 88 × 32 mm"
}
