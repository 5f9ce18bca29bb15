// Draws sessions in two tabs, and checks what the page says about serials against the files that
// it has really downloaded. It shares no code with the page's own record.
import json
import random
import test_tabs { BrowserTab, becomes_true, css, role, wait }
import ./design/samples
import ./page_helpers { choose, enter, open_file, open_still }

with test_tabs

type Step = set_count | set_first | set_prefix | start_next | export | undo | reload | replace

test "no serial is given out or exported again unannounced, whatever is done in between" {
  set_time_limit(120s)
  var rng = random.new(each(1, 2, 3, 4)), exported = Set<Text>()
  tabs = [open_still(), open_still()]
  for _ in 0..60 {
    tab = tabs[rng.below(2)]
    tab.click(role(:tab, "Run"))
    match if rng.below(4) == 0 { Step.export } else { Step.all[rng.below(Step.all.size)] } {
      :set_count => enter(tab, "Boxes", "{1 + rng.below(6)}")

      // Many of these numbers and prefixes print alike, and others differ only by a zero.
      :set_first => enter(tab, "First number", "{[0, 9997, 99_997][rng.below(3)] + rng.below(8)}")
      :set_prefix => enter(tab, "Prefix", ["A", "A0", "A1", "A10"][rng.below(4)])
      :start_next => start_next(tab, exported)
      :export => export(tab, ["PDF", "SVG files"][rng.below(2)], edit exported)
      :undo => if tab.is_enabled("Undo") { tab.click("Undo") }
      :reload => tab.reload()
      :replace => if rng.below(2) == 0 {
        choose(tab, "Start a blank box")
      } else {
        open_file(tab, json.encode(samples.example()))
        wait(100ms)
      }
    }
  }
}

fn listed(tab: BrowserTab) -> List<Text> { tab.texts(css(".serials button")) }

fn start_next(tab: BrowserTab, exported: Set<Text>) {
  (prefix, before) = (tab.value("Prefix"), listed(tab))
  tab.click(css(".panel > button"))
  expect listed(tab).filter(serial => exported.has(serial)) == []

  // Nor does it skip further than it has to.
  var highest = 0
  for serial in before + exported.keys() {
    for start in 0..serial.size {
      number = serial[start..].to_int() else continue
      if serial == "{prefix}{number.zero_pad(4)}" { highest = max(highest, number) }
    }
  }

  expect listed(tab)
    == List.filled_by(before.size, box => "{prefix}{(highest + 1 + box).zero_pad(4)}")
}

fn export(tab: BrowserTab, format: Str, edit exported: Set<Text>) {
  repeats = listed(tab).filter(serial => exported.has(serial))
  marked = tab.texts(css(".serials .exported"))
  tab.click("Export")
  warnings = tab.texts(css("dialog .repeats p"))
  expect warnings == match repeats {
    [] => List<Text>()
    [only] => ["1 of these serials was exported before: {only}."]
    else => [
      "{repeats.size} of these serials were exported before, from {repeats[0]} to {repeats[repeats.size - 1]}.",
    ]
  }

  expect marked == repeats

  count = tab.downloads().size
  tab.click(format)
  expect tab.texts(css("dialog .repeats p")) == warnings
  tab.click("Close")
  expect becomes_true(2s, () => tab.downloads().size > count)
  printed = serials_in(tab.downloads()[count].body.utf8_lossy())
  expect printed == Set.of(listed(tab))
  for serial in printed { _ = exported.add(serial) }
}

// A PDF labels each page with its serial, and a zip has a file that's named for each.
fn serials_in(file: Str) -> Set<Text> {
  (start, end) = if file.starts_with("%PDF") { ("<< /P (", ")") } else { ("boxes/", ".svg") }
  Set.of(file.split_text(start).list()[1..].map(rest => Text(rest.cut_text(end).0)))
}
