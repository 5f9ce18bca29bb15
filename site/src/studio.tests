import test_tabs { BrowserTab, becomes_true, css }
import ./page_helpers { enter, open_still }

with test_tabs

fn saved_text(tab: BrowserTab) -> Text { tab.stored(:local, "design") else panic("it's saved") }

fn reports_unreadable(tab: BrowserTab) -> Bool {
  tab.has_text(css("body"), "Your saved design couldn't be read")
}

fn offered_file(tab: BrowserTab) -> Text {
  count = tab.downloads().size
  tab.click("Download what was saved")
  expect becomes_true(2s, () => tab.downloads().size > count)
  tab.downloads()[count].text()
}

test "a saved design that's cut short is reported, and offered as a file" {
  tab = open_still()
  enter(tab, "Width", "123")
  expect not reports_unreadable(tab)
  whole = saved_text(tab)
  shortened = whole.first_bytes(whole.size - 20)
  tab.store(:local, "design", shortened, is_heard: false)
  tab.reload()
  expect tab.value("Width") == "66" and reports_unreadable(tab)
  expect offered_file(tab) == shortened
}
