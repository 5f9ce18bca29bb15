import test_tabs { BrowserTab, open_blank_tab, role }
import ../page_helpers { enter }

with test_tabs

fn open_on_touch_screen() -> BrowserTab {
  tab = open_blank_tab()
  tab.add_touch_screen()
  tab.visit("/")
  tab.set_frame_rate(2)
  tab
}

test "a width of three digits can be read on a tablet" {
  tab = open_on_touch_screen()
  enter(tab, "Width", "125")
  expect not tab.overflows_horizontally(role(:field, "Width"))
}

test "every field shows the whole of a long entry, on a phone and on a tablet" {
  set_time_limit(120s)
  tab = open_on_touch_screen()
  var cut_off = List<Text>()
  entries: List<(Str, List<(Str, Str)>)> = [
    (
      "Box",
      [
        ("Width", "588.88"), ("Height", "588.88"), ("Depth", "588.88"), ("Card thickness", "2.88"),
        ("Allowance", "18.88"),
      ],
    ),
    ("Run", [("Boxes", "250"), ("Prefix", "PROTOTYPE-"), ("First number", "88888888")]),
  ]

  for (panel, fields) in entries {
    tab.click(role(:tab, panel))
    for (field, typed) in fields { enter(tab, field, typed) }
    for width in [360, 1280] {
      tab.resize(width, 800)
      for (field, _) in fields {
        if tab.overflows_horizontally(role(:field, field)) { cut_off.push("{field} at {width}") }
      }
    }
  }

  expect cut_off == []
}
