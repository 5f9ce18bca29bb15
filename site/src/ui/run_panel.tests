import test_tabs { BrowserTab, css }
import ../design/piece_ink { labels_on }
import ../design/samples
import ../geometry/shape { svg_path }
import ../page_helpers { enter, open_panel }

with test_tabs

fn shows_label_for(tab: BrowserTab, serial: Str) -> Bool {
  tab.attribute(css("#viewport [data-block='Serial label'] path:nth-child(2)"), "d")
    == svg_path(labels_on(samples.example(), serial, 1)[0].inks[1].shape)
}

test "the run lists a serial for each box, and the next run goes on from there" {
  tab = open_panel("Run")
  enter(tab, "Boxes", "3")
  enter(tab, "Prefix", " evt-")
  enter(tab, "First number", "99")
  expect tab.texts(css(".serials button")) == ["EVT-0099", "EVT-0100", "EVT-0101"]
  tab.click("Start the next run at EVT-0102")
  expect tab.texts(css(".serials button")) == ["EVT-0102", "EVT-0103", "EVT-0104"]
}

test "the model shows the chosen box, or the last one if the run gets shorter" {
  tab = open_panel("Run")
  expect shows_label_for(tab, "WREN-0001")
  tab.click("WREN-0007")
  expect shows_label_for(tab, "WREN-0007")
  enter(tab, "Boxes", "2")
  expect shows_label_for(tab, "WREN-0002")
}

test "the next run starts past what was exported, though the run has been shortened since" {
  tab = open_panel("Run")
  tab.click("Export")
  tab.click("PDF")
  tab.click("Close")
  enter(tab, "Boxes", "5")
  tab.click(css(".panel > button"))
  expect tab.texts(css(".serials button"))[0] == "WREN-0011"
}
