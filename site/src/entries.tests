// Tries what someone might do in the fields of Box and Run, and checks each field against the
// design that the browser has stored. It runs in Chromium, whose events are the ones that count.
import json
import test_tabs { BrowserTab, css, role, wait }
import ./art/design { Design }
import ./art/samples
import ./geometry/plane { in_mm }
import ./page_helpers { on_stage, open_in_chromium }

with test_tabs

// Each has two entries that it takes, and one that it turns down.
table Field | panel: Str | label: Str       | usual: Str | other: Str | wrong: Str {
  width     | "Box"      | "Width"          | "66"       | "120"      | "12 cm"
  height    | "Box"      | "Height"         | "88"       | "120"      | "650"
  depth     | "Box"      | "Depth"          | "32"       | "10"       | "8"
  thickness | "Box"      | "Card thickness" | "0.4"      | "0.3"      | ""
  allowance | "Box"      | "Allowance"      | "1"        | "0"        | "25"
  boxes     | "Run"      | "Boxes"          | "10"       | "1"        | "300"
  prefix    | "Run"      | "Prefix"         | "WREN-"    | "A"        | "ACME_"
  first     | "Run"      | "First number"   | "1"        | "0"        | "1e"
}

fn in_use(tab: BrowserTab, field: Field) -> Text {
  saved = tab.stored(:local, "design")
  design = if saved is some(text) { json.decode<Design>(text) } else { samples.example() }
  match field {
    :width => in_mm(design.sizing.width)
    :height => in_mm(design.sizing.height)
    :depth => in_mm(design.sizing.depth)
    :thickness => in_mm(design.sizing.thickness)
    :allowance => in_mm(design.sizing.allowance)
    :boxes => "{design.run.count}"
    :prefix => design.run.prefix
    :first => "{design.run.first}"
  }
}

table Field.message(self, was: Str) -> Text {
  :width     | _ => "Width can be 10 to 600 mm, so it's still {was}."
  :height    | _ => "Height can be 10 to 600 mm, so it's still {was}."
  :depth     | _ => "Depth can be 10 to 600 mm, so it's still {was}."
  :thickness | _ => "Card thickness can be 0.2 to 3 mm, so it's still {was}."
  :allowance | _ => "Allowance can be 0 to 20 mm, so it's still {was}."
  :boxes     | _ => "A run has 1 to 250 boxes. The run hasn't changed."
  :prefix    | _ => "A prefix has up to 10 letters from A to Z, digits and dashes, and can't start with a dash. The run hasn't changed."
  :first     | _ => "The first number is a whole number from 0 to 99,999,999. The run hasn't changed."
}

type Exit = enter | shift_enter | tab_key | blocks_tab | block | chip | export

fn leave(tab: BrowserTab, exit: Exit) {
  match exit {
    :enter => tab.press("enter")
    :shift_enter => tab.press("shift+enter")
    :tab_key => tab.press("tab")
    :blocks_tab => tab.click(role(:tab, "Blocks"))
    :block => {
      (x, y) = on_stage(tab, "[data-block='The pocket air monitor']")
      tab.point_at(css("#viewport"), x, y)
      tab.pointer_down()
      tab.pointer_up()
      expect tab.is_visible("Duplicate")
    }
    :chip => tab.click("Add Name")
    :export => tab.click("Export")
  }
}

fn come_back(tab: BrowserTab, field: Field) {
  if tab.is_visible(role(:dialog)) { tab.press("escape") }
  if not tab.is_visible(role(:field, field.label)) { tab.click(role(:tab, field.panel)) }
}

fn open_at(field: Field) -> BrowserTab {
  tab = open_in_chromium()
  tab.set_frame_rate(2)
  tab.click(role(:tab, field.panel))
  tab
}

type Entry = unchanged | changed | wrong

fn Field.text_of(self, entry: Entry, was: Str) -> Text {
  match entry {
    :unchanged => was
    :changed => if was == @usual { @other } else { @usual }
    :wrong => @wrong
  }
}

test "a field that's been left shows the value in use, and a good entry is that value" {
  set_time_limit(120s)
  field = each(Field.all)
  tab = open_at(field)
  var turn = Int(field)
  for first in [Entry.changed, :wrong] {
    for key in ["up", "down", "ctrl+z"] {
      for last in Entry.all {
        was = in_use(tab, field)
        tab.type(field.label, field.text_of(first, was))
        tab.press(key)
        tab.type(field.label, field.text_of(last, was))
        leave(tab, Exit.all[turn % Exit.all.size])
        come_back(tab, field)
        turn += 1
        expect tab.value(field.label) == in_use(tab, field)
        if last != :wrong { expect in_use(tab, field) == field.text_of(last, was) }
      }
    }
  }
}

test "an entry is either in use or explained on the screen, however it's left" {
  set_time_limit(120s)
  (field, width) = each(Field.all.map(it => (it, 390)) + [(Field.width, 1280), (Field.boxes, 1280)])
  tab = open_at(field)
  tab.resize(width, 800)
  for exit in Exit.all {
    was = in_use(tab, field)
    tab.type(field.label, field.wrong)
    leave(tab, exit)
    wait(15s)
    expect in_use(tab, field) == was and tab.is_visible(field.message(was))
    area = tab.bounding_box(css(":not(:has(*))", text: field.message(was)))
    expect area.x >= 0.0 and area.x + area.width <= F64(width)
    expect area.y >= 0.0 and area.y + area.height <= 800.0
    come_back(tab, field)
    expect tab.value(field.label) == was and tab.is_visible(field.message(was))

    good = field.text_of(:changed, was)
    tab.type(field.label, good)
    leave(tab, exit)
    expect in_use(tab, field) == good
    expect not tab.is_visible(field.message(was)) and not tab.is_visible(field.message(good))
    come_back(tab, field)
  }
}
