// What the page tests share.
import test_tabs { BrowserTab, css, open_tab, wait }

// Opens the page, and stops the model with its front toward the eye.
pub fn open_still() -> BrowserTab {
  tab = open_tab("/")
  tab.set_frame_rate(10)
  look_at(tab, "Front")
  tab
}

pub fn look_at(tab: BrowserTab, face: Str) {
  tab.click(css(".controls button", text: face))
  wait(1s)
}

pub fn enter(tab: BrowserTab, field: Str, text: Str) {
  tab.type(field, text)
  tab.press_in(field, "enter")
}

// How many blocks the model shows on a panel.
pub fn blocks_on(tab: BrowserTab, panel: Str) -> Int {
  tab.count(css("[data-panel={panel}] .block"))
}
