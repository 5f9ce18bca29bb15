import json
import test_tabs { BrowserTab, becomes_true, css, wait }
import ./design/samples
import ./page_helpers { enter, open_still }

with test_tabs

fn saved_text(tab: BrowserTab) -> Text { tab.stored(:local, "design") else panic("it's saved") }

fn reports_unreadable(tab: BrowserTab) -> Bool {
  tab.has_text(css("body"), "Your saved design couldn't be read")
}

fn offered_file(tab: BrowserTab) -> Text {
  count = tab.downloads().size
  tab.click("Download what was saved")
  expect becomes_true(2s, () => tab.downloads().size > count)
  tab.downloads()[count].text()
}

test "a saved design that's cut short is reported, and offered as a file" {
  tab = open_still()
  enter(tab, "Width", "123")
  expect not reports_unreadable(tab)
  whole = saved_text(tab)
  shortened = whole.first_bytes(whole.size - 20)
  tab.store(:local, "design", shortened, is_heard: false)
  tab.reload()
  expect tab.value("Width") == "66" and reports_unreadable(tab)
  expect offered_file(tab) == shortened
}

test "whatever is wrong with the saved design, it's offered until that's dismissed, and no longer" {
  set_time_limit(120s)
  good = json.encode(samples.example())
  damaged: List<Text> = [
    "",
    " é\n箱 ",
    "[]",
    good.first_bytes(good.size / 2),
    good + good,
    good.replace(`"allowance":1000`, `"allowance":-1000`),
    good.replace(`"content":"serial"`, `"content":{"name":"x"}`),
  ]

  // It's the first change that saves over the damaged design.
  is_edited = each(false, true)
  (tab, other) = (open_still(), open_still())
  for it in [tab, other] { it.set_frame_rate(1) }
  for i, text in damaged {
    tab.store(:local, "design", text)
    expect reports_unreadable(tab)
    other.reload()
    if is_edited { enter(tab, "Width", "{70 + i}") }
    expect offered_file(tab) == text and offered_file(other) == text
    tab.reload()
    wait(6s)
    expect reports_unreadable(tab) and offered_file(tab) == text

    tab.click("Dismiss")
    expect not reports_unreadable(tab) and not reports_unreadable(other)
    tab.reload()
    expect not reports_unreadable(tab)
    expect tab.value("Width") == if is_edited { "{70 + i}" } else { "66" }
  }
}

test "a tab that was open when the damage was done keeps its design" {
  tab = open_still()
  enter(tab, "Width", "123")
  tab.store(:local, "design", "[]")
  tab.click("Dismiss")
  tab.reload()
  expect tab.value("Width") == "123"
}
