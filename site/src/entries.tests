// Tries what someone might do in the fields of Box and Run, and checks each field against the
// design that the browser has stored. It runs in Chromium, whose events are the ones that count.
import json
import test_tabs { BrowserTab, role }
import ./art/design { Design }
import ./art/samples
import ./geometry/plane { in_mm }
import ./page_helpers { open_in_chromium }

with test_tabs

// Each has two entries that it takes, and one that it turns down.
table Field | panel: Str | label: Str       | usual: Str | other: Str | wrong: Str {
  width     | "Box"      | "Width"          | "66"       | "60"       | "12 cm"
  height    | "Box"      | "Height"         | "88"       | "600"      | "650"
  depth     | "Box"      | "Depth"          | "32"       | "10"       | "8"
  thickness | "Box"      | "Card thickness" | "0.4"      | "0.3"      | ""
  allowance | "Box"      | "Allowance"      | "1"        | "0"        | "25"
  boxes     | "Run"      | "Boxes"          | "10"       | "1"        | "300"
  prefix    | "Run"      | "Prefix"         | "WREN-"    | "A"        | "ACME_"
  first     | "Run"      | "First number"   | "1"        | "0"        | "1e"
}

fn in_use(tab: BrowserTab, field: Field) -> Text {
  saved = tab.stored(:local, "design")
  design = if saved is some(text) { json.decode<Design>(text) } else { samples.example() }
  match field {
    :width => in_mm(design.sizing.width)
    :height => in_mm(design.sizing.height)
    :depth => in_mm(design.sizing.depth)
    :thickness => in_mm(design.sizing.thickness)
    :allowance => in_mm(design.sizing.allowance)
    :boxes => "{design.run.count}"
    :prefix => design.run.prefix
    :first => "{design.run.first}"
  }
}

type Exit = enter | shift_enter | tab_key | other_panel | export

fn leave(tab: BrowserTab, field: Field, exit: Exit) {
  match exit {
    :enter => tab.press("enter")
    :shift_enter => tab.press("shift+enter")
    :tab_key => tab.press("tab")
    :other_panel => for name in ["Colors", field.panel] { tab.click(role(:tab, name)) }
    :export => for button in ["Export", "Close"] { tab.click(button) }
  }
}

fn open_at(field: Field) -> BrowserTab {
  tab = open_in_chromium()
  tab.set_frame_rate(2)
  tab.click(role(:tab, field.panel))
  tab
}

type Entry = unchanged | changed | wrong

fn Field.text_of(self, entry: Entry, was: Str) -> Text {
  match entry {
    :unchanged => was
    :changed => if was == @usual { @other } else { @usual }
    :wrong => @wrong
  }
}

test "a field that's been left shows the value in use, and a good entry is that value" {
  set_time_limit(120s)
  field = each(Field.all)
  tab = open_at(field)
  var turn = Int(field)
  for first in [Entry.changed, :wrong] {
    for key in ["up", "down", "ctrl+z"] {
      for last in Entry.all {
        was = in_use(tab, field)
        tab.type(field.label, field.text_of(first, was))
        tab.press(key)
        tab.type(field.label, field.text_of(last, was))
        leave(tab, field, Exit.all[turn % Exit.all.size])
        turn += 1
        expect tab.value(field.label) == in_use(tab, field)
        if last != :wrong { expect in_use(tab, field) == field.text_of(last, was) }
      }
    }
  }
}
