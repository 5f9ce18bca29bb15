// What's typed in the fields of Box and Run: what each takes, how an entry that's turned down is
// explained, and that none is lost when its field or its panel is left.
import json
import test_tabs { BrowserTab, becomes_true, css, role, wait }
import ./design/design { Design }
import ./design/samples
import ./files/svg_reader { read_svg }
import ./geometry/plane { in_mm }
import ./helpers { segments }
import ./page_helpers {
  download_zip, earlier_designs, enter, figures, on_stage, open_file, open_in_chromium, open_panel,
  open_still,
}
import ./ui/logo_chip { bar_picture, choose_logo }

with test_tabs

fn refusals(tab: BrowserTab) -> List<Text> { tab.texts(css(".toast > span")) }

const about_width = "Width can be 10 to 600 mm, so it's still 66."
const about_boxes = "A run has 1 to 250 boxes. The run hasn't changed."

test "an allowance of 1,5 is a millimeter and a half" {
  tab = open_in_chromium()
  enter(tab, "Allowance", "1,5")
  expect figures(tab)[0] == "69 × 91 × 35 mm"
}

test "a length is taken as it's written or turned down, and never becomes another number" {
  set_time_limit(120s)
  tab = open_in_chromium()
  var misread = List<Text>()
  for (field, whole) in [
    ("Width", 12), ("Height", 25), ("Depth", 40), ("Card thickness", 1), ("Allowance", 0),
  ] {
    for (typed, meant) in [
      ("{whole}.5", "{whole}.5"),
      ("{whole},25", "{whole}.25"),
      (" {whole},7 mm ", "{whole}.7"),
    ] {
      enter(tab, field, typed)
      if tab.value(field) != meant { misread.push("{field} {typed}") }
    }

    // These have another unit, or aren't one number.
    for typed in ["{whole} cm", "{whole}\"", "1/{whole}", "1 {whole}", "{whole}.1,5"] {
      before = tab.value(field)
      enter(tab, field, typed)
      if tab.value(field) != before or not tab.has_text(css(".toasts"), "{field} can be") {
        misread.push("{field} {typed}")
      }
    }
  }

  expect misread == []
}

test "the arrow keys step a length, as far as its limit" {
  tab = open_in_chromium()
  tab.press_in("Width", "up")
  for _ in 0..5 { tab.press_in("Card thickness", "down") }
  expect [tab.value("Width"), tab.value("Card thickness")] == ["67", "0.2"]
  expect figures(tab)[1] == "69.6 × 90.8 × 34.8 mm"
}

// Types one entry, presses an arrow, and types another over the result.
fn correct(tab: BrowserTab, field: Str, first: Str, arrow: Str, second: Str) {
  tab.type(field, first)
  tab.press(arrow)
  tab.type(field, second)
}

test "a width that's stepped and then typed back is the one in use, however it's left" {
  tab = open_in_chromium()
  correct(tab, "Width", "60", "up", "66")
  match each("enter", "tab", "Blocks", "Export") {
    "Blocks" => for name in ["Blocks", "Box"] { tab.click(role(:tab, name)) }
    "Export" => for button in ["Export", "Close"] { tab.click(button) }
    key => tab.press(key)
  }

  for _ in 0..2 {
    expect tab.value("Width") == "66" and figures(tab)[0] == "68 × 90 × 34 mm"
    creases =
      read_svg(download_zip(tab)["boxes/WREN-0001.svg"]).lines(samples.example().page(1)).creases

    // The front is the panel that starts at zero.
    corners = segments(creases).filter(((from, to)) => from.x == to.x).map(it => it.0.x)
    expect corners.has(0) and corners.filter(x => x > 0).min() == 68_800
    tab.reload()
  }
}

test "every other length that's stepped and then typed back is the one in use" {
  tab = open_in_chromium()
  for (field, first, arrow, second) in [
    ("Allowance", "0", "up", "1"), ("Card thickness", "0.3", "down", "0.4"),
    ("Height", "80", "up", "88"), ("Depth", "30", "down", "32"),
  ] {
    correct(tab, field, first, arrow, second)
    tab.press("enter")
  }

  expect figures(tab)[..2] == ["68 × 90 × 34 mm", "69.2 × 91.6 × 35.6 mm"]
  expect not tab.has_text(css(".checks"), "may be tight")
}

test "a size that can't be made is turned down, and the field shows the real one" {
  tab = open_still()
  enter(tab, "Width", "80")
  for typed in ["601", "9.9", "", "-80"] {
    enter(tab, "Width", typed)
    expect refusals(tab) == ["Width can be 10 to 600 mm, so it's still 80."]
    expect tab.value("Width") == "80"
  }

  enter(tab, "Width", "600")
  expect tab.count(css(".toast")) == 0
}

test "a mistaken entry in Run is explained, and changes nothing" {
  tab = open_panel("Run")
  for (field, typed) in [
    ("Boxes", "0"), ("Boxes", "2.5"), ("Boxes", "251"), ("Prefix", "né"), ("Prefix", "=A1"),
    ("First number", ""),
  ] {
    before = tab.value(field)
    enter(tab, field, typed)
    expect tab.has_text(css(".toast"), "The run hasn't changed.") and tab.value(field) == before
    tab.click("OK")
  }

  expect tab.is_disabled("Undo")
}

test "each message stays until it's dismissed, whatever other fields take" {
  tab = open_still()
  tab.set_frame_rate(1)
  for (field, typed) in [("Width", "650"), ("Width", "12 cm"), ("Height", "90")] {
    enter(tab, field, typed)
  }

  tab.click(role(:tab, "Run"))
  for (field, typed) in [("Boxes", "300"), ("Prefix", "A")] { enter(tab, field, typed) }
  wait(10m)
  expect refusals(tab) == [about_boxes, about_width]
  tab.click(css(".toast:last-child .toast-dismiss"))
  expect refusals(tab) == [about_boxes]
  tab.click("OK")
  expect refusals(tab) == []
  enter(tab, "Boxes", "300")
  expect refusals(tab) == [about_boxes]
}

test "a field that's left by Undo is explained with the size that's then in use" {
  tab = open_still()
  enter(tab, "Width", "80")
  tab.type("Width", "12 cm")
  tab.click("Undo")
  expect tab.value("Width") == "66" and refusals(tab) == [about_width]
}

test "a width that's turned down just before a click on Blocks is still explained" {
  tab = open_still()
  tab.type("Width", "12 cm")
  tab.click(role(:tab, "Blocks"))
  expect not tab.is_visible(role(:field, "Width"))
  expect tab.is_visible("Width can be 10 to 600 mm, so it's still 66.")
}

test "a field that's only passed through doesn't undo another tab's entry" {
  (first, second) = (open_still(), open_still())
  first.focus("Width")
  enter(second, "Width", "81")
  first.press("tab")
  expect [first.value("Width"), second.value("Width")] == ["81", "81"] and refusals(first) == []
}

test "a size that's typed just before exporting counts" {
  tab = open_still()
  tab.type("Width", "300")
  tab.click("Export")

  // The pattern is 35.2 + 302.8 + 35.2 + 302.4 + 14 mm across, and there are 7 mm on each side.
  expect tab.texts(css("dialog .page-size")) == ["703.6 × 206.8 mm"]
  expect tab.has_text(css(".steps"), "689.6 mm from end to end")
}

test "what's being typed when a file arrives is kept with the design that it was typed for" {
  tab = open_in_chromium()
  tab.type("Width", "123")
  open_file(tab, json.encode(samples.blank()))
  expect becomes_true(2s, () => tab.count(css("#sheet .block")) == 1)
  expect earlier_designs(tab) == ["Wren, 123 × 88 × 32 mm"] and tab.value("Width") == "66"
}

fn touch_a_block(tab: BrowserTab) {
  (x, y) = on_stage(tab, "[data-block='The pocket air monitor']")
  tab.finger_down(css("#viewport"), x, y)
  tab.finger_up()
}

test "a size that's typed just before touching a block counts" {
  tab = open_still()
  tab.type("Width", "120")
  touch_a_block(tab)
  expect tab.value("Text") == "The pocket air monitor"
  tab.click(role(:tab, "Box"))
  expect tab.value("Width") == "120"
}

// Everything that puts another panel in the place of the one that's open.
type PanelExit = touch_block | touch_pattern | touch_tab | touch_chip | drag_chip | add_logo

fn leave_panel(tab: BrowserTab, exit: PanelExit) {
  match exit {
    :touch_block => touch_a_block(tab)
    :touch_pattern => tab.tap(css("#sheet [data-block='Hello, fresh air.']"))
    :touch_tab => tab.tap(role(:tab, "Colors"))
    :touch_chip => tab.tap("Add Symbol")
    :drag_chip => {
      (x, y) = on_stage(tab, "[data-panel=front]")
      tab.finger_down("Add Symbol", 10.0, 10.0)
      tab.finger_move(css("#viewport"), x, y)
      tab.finger_up()
    }
    :add_logo => choose_logo(tab, bar_picture())
  }
}

test "an entry counts, however its panel is left" {
  set_time_limit(120s)
  tab = open_still()
  tab.set_frame_rate(2)
  var lost = List<Text>()
  for (panel, field) in [("Box", "Allowance"), ("Run", "First number")] {
    for i, exit in PanelExit.all {
      tab.click(role(:tab, panel))
      tab.type(field, "{i + 2}")
      leave_panel(tab, exit)
      expect becomes_true(5s, () => not tab.is_visible(field))
      tab.click(role(:tab, panel))
      if tab.value(field) != "{i + 2}" { lost.push("{field}, at {exit.name}") }
    }
  }

  expect lost == []
}

// The two tests that use this table check each field against the design that the browser has
// stored. They run in Chromium, whose events are the ones that count. Each field has two entries
// that it takes, and one that it turns down.
table Field | panel: Str | label: Str       | usual: Str | other: Str | wrong: Str {
  width     | "Box"      | "Width"          | "66"       | "120"      | "12 cm"
  height    | "Box"      | "Height"         | "88"       | "120"      | "650"
  depth     | "Box"      | "Depth"          | "32"       | "10"       | "8"
  thickness | "Box"      | "Card thickness" | "0.4"      | "0.3"      | ""
  allowance | "Box"      | "Allowance"      | "1"        | "0"        | "25"
  boxes     | "Run"      | "Boxes"          | "10"       | "1"        | "300"
  prefix    | "Run"      | "Prefix"         | "WREN-"    | "A"        | "ACME_"
  first     | "Run"      | "First number"   | "1"        | "0"        | "1e"
}

fn in_use(tab: BrowserTab, field: Field) -> Text {
  saved = tab.stored(:local, "design")
  design = if saved is some(text) { json.decode<Design>(text) } else { samples.example() }
  match field {
    :width => in_mm(design.sizing.width)
    :height => in_mm(design.sizing.height)
    :depth => in_mm(design.sizing.depth)
    :thickness => in_mm(design.sizing.thickness)
    :allowance => in_mm(design.sizing.allowance)
    :boxes => "{design.run.count}"
    :prefix => design.run.prefix
    :first => "{design.run.first}"
  }
}

table Field.message(self, was: Str) -> Text {
  :width     | _ => "Width can be 10 to 600 mm, so it's still {was}."
  :height    | _ => "Height can be 10 to 600 mm, so it's still {was}."
  :depth     | _ => "Depth can be 10 to 600 mm, so it's still {was}."
  :thickness | _ => "Card thickness can be 0.2 to 3 mm, so it's still {was}."
  :allowance | _ => "Allowance can be 0 to 20 mm, so it's still {was}."
  :boxes     | _ => "A run has 1 to 250 boxes. The run hasn't changed."
  :prefix    | _ => "A prefix has up to 10 letters from A to Z, digits and dashes, and can't start with a dash. The run hasn't changed."
  :first     | _ => "The first number is a whole number from 0 to 99,999,999. The run hasn't changed."
}

type FieldExit = enter | shift_enter | tab_key | blocks_tab | block | chip | export

fn leave_field(tab: BrowserTab, exit: FieldExit) {
  match exit {
    :enter => tab.press("enter")
    :shift_enter => tab.press("shift+enter")
    :tab_key => tab.press("tab")
    :blocks_tab => tab.click(role(:tab, "Blocks"))
    :block => {
      (x, y) = on_stage(tab, "[data-block='The pocket air monitor']")
      tab.point_at(css("#viewport"), x, y)
      tab.pointer_down()
      tab.pointer_up()
      expect tab.is_visible("Duplicate")
    }
    :chip => tab.click("Add Name")
    :export => tab.click("Export")
  }
}

fn come_back(tab: BrowserTab, field: Field) {
  if tab.is_visible(role(:dialog)) { tab.press("escape") }
  if not tab.is_visible(role(:field, field.label)) { tab.click(role(:tab, field.panel)) }
}

fn open_at(field: Field) -> BrowserTab {
  tab = open_in_chromium()
  tab.set_frame_rate(2)
  tab.click(role(:tab, field.panel))
  tab
}

type Entry = unchanged | changed | wrong

fn Field.text_of(self, entry: Entry, was: Str) -> Text {
  match entry {
    :unchanged => was
    :changed => if was == @usual { @other } else { @usual }
    :wrong => @wrong
  }
}

test "a field that's been left shows the value in use, and a good entry is that value" {
  set_time_limit(120s)
  field = each(Field.all)
  tab = open_at(field)
  var turn = Int(field)
  for first in [Entry.changed, :wrong] {
    for key in ["up", "down", "ctrl+z"] {
      for last in Entry.all {
        was = in_use(tab, field)
        tab.type(field.label, field.text_of(first, was))
        tab.press(key)
        tab.type(field.label, field.text_of(last, was))
        leave_field(tab, FieldExit.all[turn % FieldExit.all.size])
        come_back(tab, field)
        turn += 1
        expect tab.value(field.label) == in_use(tab, field)
        if last != :wrong { expect in_use(tab, field) == field.text_of(last, was) }
      }
    }
  }
}

test "an entry is either in use or explained on the screen, however it's left" {
  set_time_limit(120s)
  (field, width) = each(Field.all.map(it => (it, 390)) + [(Field.width, 1280), (Field.boxes, 1280)])
  tab = open_at(field)
  tab.resize(width, 800)
  for exit in FieldExit.all {
    was = in_use(tab, field)
    tab.type(field.label, field.wrong)
    leave_field(tab, exit)
    wait(15s)
    expect in_use(tab, field) == was and tab.is_visible(field.message(was))
    area = tab.bounding_box(css(":not(:has(*))", text: field.message(was)))
    expect area.x >= 0.0 and area.x + area.width <= F64(width)
    expect area.y >= 0.0 and area.y + area.height <= 800.0
    come_back(tab, field)
    expect tab.value(field.label) == was and tab.is_visible(field.message(was))

    good = field.text_of(:changed, was)
    tab.type(field.label, good)
    leave_field(tab, exit)
    expect in_use(tab, field) == good
    expect not tab.is_visible(field.message(was)) and not tab.is_visible(field.message(good))
    come_back(tab, field)
  }
}
