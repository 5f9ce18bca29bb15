import test_tabs { BrowserTab, css, role }
import ./page_helpers { download_pdf, enter, open_panel, open_still }

with test_tabs

fn marked(tab: BrowserTab) -> List<Text> { tab.texts(css(".serials .exported")) }
fn offer(tab: BrowserTab) -> List<Text> { tab.texts(css(".panel > button")) }
fn alerts(tab: BrowserTab) -> List<Text> { tab.texts(css("dialog .alert p, dialog p.alert")) }
fn range(tab: BrowserTab) -> Text { tab.texts(css("dialog .range"))[0] }

test "exports are remembered through a shorter run, Undo and a reload" {
  tab = open_panel("Run")
  expect marked(tab) == []
  tab.click("Export")
  tab.click("PDF")
  tab.click("SVG files")
  expect alerts(tab) == []
  tab.click("Close")
  enter(tab, "Boxes", "5")
  expect marked(tab) == ["WREN-0001", "WREN-0002", "WREN-0003", "WREN-0004", "WREN-0005"]
  expect tab.count(css(".serials svg")) == 5
  tab.click("Start the next run at WREN-0011")
  tab.click("Export")
  expect range(tab) == "WREN-0011 to WREN-0015" and alerts(tab) == []

  tab.click("SVG files")
  tab.click("Close")
  tab.click("Undo")
  tab.click("Undo")
  tab.reload()
  tab.click("Export")
  expect range(tab) == "WREN-0001 to WREN-0010"
  expect alerts(tab) == ["10 of these serials were exported before, from WREN-0001 to WREN-0010."]
  tab.click("PDF")
  pages = tab.downloads().last()?.text() else panic("it's downloaded")
  expect pages.contains("0 << /P (WREN-0001)") and pages.contains("9 << /P (WREN-0010)")
  tab.click("Start the next run at WREN-0016")
  expect range(tab) == "WREN-0016 to WREN-0025" and alerts(tab) == []
  tab.click("Close")

  tab.click(role(:tab, "Run"))
  enter(tab, "First number", "14")
  enter(tab, "Boxes", "4")
  expect marked(tab) == ["WREN-0014", "WREN-0015"]
  expect offer(tab) == ["Start the next run at WREN-0018"]
  tab.click("Export")
  expect alerts(tab) == ["2 of these serials were exported before, from WREN-0014 to WREN-0015."]
  tab.click("Close")
  enter(tab, "Prefix", "LARK-")
  expect marked(tab) == [] and offer(tab) == ["Start the next run at LARK-0018"]
}

test "another tab knows a serial by how it prints" {
  (first, second) = (open_panel("Run"), open_panel("Run"))
  for (field, typed) in [("Prefix", "A"), ("First number", "10001"), ("Boxes", "3")] {
    enter(first, field, typed)
  }

  _ = download_pdf(first)
  for (field, typed) in [("Prefix", "A1"), ("First number", "1"), ("Boxes", "2")] {
    enter(second, field, typed)
  }

  expect marked(second) == ["A10001", "A10002"]
  expect offer(second) == ["Start the next run at A10004"]
}

test "an open dialog warns of another tab's download, even after one of its own" {
  (first, second) = (open_still(), open_still())
  warning = "10 of these serials were exported before, from WREN-0001 to WREN-0010."
  first.click("Export")
  second.click("Export")
  first.click("PDF")
  expect alerts(first) == [] and alerts(second) == [warning]
  second.click("PDF")
  expect alerts(first) == [warning] and alerts(second) == [warning]
}

test "a repeat gets its warning when there's no next run to offer" {
  tab = open_panel("Run")
  enter(tab, "First number", "99999999")
  _ = download_pdf(tab)
  enter(tab, "First number", "99999990")
  tab.click("Export")
  expect alerts(tab) == ["1 of these serials was exported before: WREN-99999999."]
  expect tab.count(css(".repeats button")) == 0
  tab.click("Close")
  enter(tab, "First number", "1")
  expect offer(tab) == []
}

test "Enter doesn't start the next run just because the dialog has opened" {
  tab = open_still()
  _ = download_pdf(tab)
  tab.press_in("Export", "enter")
  expect tab.is_focused(css(".repeats"))
  tab.press("enter")
  expect range(tab) == "WREN-0001 to WREN-0010"
}

test "a download that can't be recorded is reported, and this tab still knows of it" {
  tab = open_panel("Run")
  tab.set_storage_full(true)
  tab.click("Export")
  tab.click("PDF")
  expect tab.downloads().size == 1
  expect tab.has_text(css("dialog .alert"), "couldn't record your latest download")
  tab.click("Close")
  enter(tab, "Boxes", "1")
  expect marked(tab) == ["WREN-0001"] and offer(tab) == ["Start the next run at WREN-0011"]
}

test "a record that's damaged is reported, and no next run is guessed from the rest" {
  tab = open_panel("Run")
  _ = download_pdf(tab)
  tab.store_file("exports/damaged", `{"prefix":"WREN-","first":11,`.bytes)
  expect marked(tab).size == 10 and offer(tab) == []
  tab.click("Export")
  expect tab.has_text(css("dialog p.alert"), "may have been exported before")
}
