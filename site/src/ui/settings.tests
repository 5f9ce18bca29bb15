import test_tabs { BrowserTab, becomes_true, css, open_blank_tab, role }
import ../page_helpers { enter, on_stage, open_still }
import ./logo_chip { bar_picture, choose_logo }

with test_tabs

fn touch_a_block(tab: BrowserTab) {
  (x, y) = on_stage(tab, "[data-block='The pocket air monitor']")
  tab.finger_down(css("#viewport"), x, y)
  tab.finger_up()
}

test "a size that's typed just before touching a block counts" {
  tab = open_still()
  tab.type("Width", "120")
  touch_a_block(tab)
  expect tab.value("Text") == "The pocket air monitor"
  tab.click(role(:tab, "Box"))
  expect tab.value("Width") == "120"
}

test "a width that's turned down just before a click on Blocks is still explained" {
  tab = open_still()
  tab.type("Width", "12 cm")
  tab.click(role(:tab, "Blocks"))
  expect not tab.is_visible(role(:field, "Width"))
  expect tab.is_visible("Width can be 10 to 600 mm, so it's still 66.")
}

// Everything that puts another panel in the place of the one that's open.
type Exit = touch_block | touch_pattern | touch_tab | touch_chip | drag_chip | add_logo

fn leave(tab: BrowserTab, exit: Exit) {
  match exit {
    :touch_block => touch_a_block(tab)
    :touch_pattern => tab.tap(css("#sheet [data-block='Hello, fresh air.']"))
    :touch_tab => tab.tap(role(:tab, "Colors"))
    :touch_chip => tab.tap("Add Symbol")
    :drag_chip => {
      (x, y) = on_stage(tab, "[data-panel=front]")
      tab.finger_down("Add Symbol", 10.0, 10.0)
      tab.finger_move(css("#viewport"), x, y)
      tab.finger_up()
    }
    :add_logo => choose_logo(tab, bar_picture())
  }
}

test "an entry counts, however its panel is left" {
  set_time_limit(120s)
  tab = open_still()
  tab.set_frame_rate(2)
  var lost = List<Text>()
  for (panel, field) in [("Box", "Allowance"), ("Run", "First number")] {
    for i, exit in Exit.all {
      tab.click(role(:tab, panel))
      tab.type(field, "{i + 2}")
      leave(tab, exit)
      expect becomes_true(5s, () => not tab.is_visible(field))
      tab.click(role(:tab, panel))
      if tab.value(field) != "{i + 2}" { lost.push("{field}, at {exit.name}") }
    }
  }

  expect lost == []
}

fn open_on_touch_screen() -> BrowserTab {
  tab = open_blank_tab()
  tab.add_touch_screen()
  tab.visit("/")
  tab.set_frame_rate(2)
  tab
}

test "a width of three digits can be read on a tablet" {
  tab = open_on_touch_screen()
  enter(tab, "Width", "125")
  expect not tab.overflows_horizontally(role(:field, "Width"))
}

test "every field shows the whole of a long entry, on a phone and on a tablet" {
  set_time_limit(120s)
  tab = open_on_touch_screen()
  var cut_off = List<Text>()
  entries: List<(Str, List<(Str, Str)>)> = [
    (
      "Box",
      [
        ("Width", "588.88"), ("Height", "588.88"), ("Depth", "588.88"), ("Card thickness", "2.88"),
        ("Allowance", "18.88"),
      ],
    ),
    ("Run", [("Boxes", "250"), ("Prefix", "PROTOTYPE-"), ("First number", "88888888")]),
  ]

  for (panel, fields) in entries {
    tab.click(role(:tab, panel))
    for (field, typed) in fields { enter(tab, field, typed) }
    for width in [360, 1280] {
      tab.resize(width, 800)
      for (field, _) in fields {
        if tab.overflows_horizontally(role(:field, field)) { cut_off.push("{field} at {width}") }
      }
    }
  }

  expect cut_off == []
}
