import test_tabs { BrowserTab, css, role }
import ../page_helpers {
  blocks_on, ink_bounds, look_at, open_blank_box, open_in_chromium, open_still,
}

with test_tabs

fn add_name(tab: BrowserTab, face: Str, text: Str) {
  look_at(tab, face)
  tab.click("Add Name")
  tab.type("Text", text)
}

test "a block is added to the face that's showing, and is listed" {
  tab = open_still()
  before = blocks_on(tab, "back")
  add_name(tab, "Back", "Mark II")
  expect blocks_on(tab, "back") == before + 1
  tab.click("All blocks")
  expect tab.texts(css(".blocks .title")).last() == "Mark II"
  expect tab.texts(css(".blocks small")).last() == "Back"
}

// An L's foot is the end of it that's wide, so this tells which way it's turned on the sheet.
fn is_foot_at_the_bottom(tab: BrowserTab) -> Bool {
  (area, corners) = ink_bounds(tab, "L")
  corners.has(area.corners()[2])
    and corners.has(area.corners()[0])
    and corners.has(area.corners()[3])
}

test "text is turned over for the lid, and turned back if it's to read upside down" {
  tab = open_still()
  add_name(tab, "Front", "L")
  expect is_foot_at_the_bottom(tab)
  tab.type("Face", "Top")
  (area, corners) = ink_bounds(tab, "L")
  expect area.bottom < 0 and area.corners().map(at => corners.has(at)) == [true, true, true, false]
  tab.click("Upside down")
  expect is_foot_at_the_bottom(tab)
}

// An L touches three corners of the rectangle round it. This is the other, clockwise from the top
// left, so it's 1 for an L that's upright.
fn open_corner(tab: BrowserTab) -> Int? {
  (area, corners) = ink_bounds(tab, "L")
  area.corners().find_where(at => not corners.has(at))
}

test "each way up reads as its name says" {
  tab = open_still()
  add_name(tab, "Front", "L")

  // Text that reads down has been turned clockwise.
  for (name, corner) in [
    ("Reading down", 2), ("Upside down", 3), ("Reading up", 0), ("Upright", 1),
  ] {
    tab.click(name)
    expect open_corner(tab) == corner
  }
}

test "a block keeps its way up on another face, and so does a copy of it" {
  tab = open_still()
  add_name(tab, "Front", "L")
  tab.click("Reading down")
  tab.type("Face", "Left")
  expect open_corner(tab) == 2
  before = blocks_on(tab, "left")
  tab.click("Duplicate")
  expect blocks_on(tab, "left") == before + 1
  expect tab.attribute("Reading down", "aria-pressed") == "true"
}

test "the size and the color are what's printed" {
  tab = open_still()
  add_name(tab, "Front", "L")
  tab.type("Size", "20000")
  tab.click("Accent")

  // A capital is 0.729 of the type size.
  expect ink_bounds(tab, "L").0.height() == 14_580
  expect tab.attribute(css("#sheet [data-block=L] path:first-child"), "fill") == "#ff7847ff"
}

test "typing is undone in one step, and then so is the block" {
  tab = open_still()
  add_name(tab, "Front", "A")
  tab.type("Text", "AB")
  tab.click("Undo")
  expect tab.value("Text") == "Your product"
  tab.click("Undo")
  expect tab.is_visible("On the box") and tab.is_disabled("Undo")
}

test "the only serial label can't be deleted, but one of two can" {
  tab = open_still()
  tab.click(role(:tab, "Blocks"))
  tab.click(css(".blocks .title", text: "Serial label"))
  expect tab.is_disabled("Delete")
  tab.click("Duplicate")
  expect blocks_on(tab, "bottom") == 2
  tab.click("Delete")
  expect blocks_on(tab, "bottom") == 1
}

test "a block on an open end waits there for the tuck box to come back" {
  tab = open_still()
  add_name(tab, "Left", "Side")
  for (style, where_it_is, count) in [("Sleeve", "Not printed", 0), ("Tuck box", "Left", 1)] {
    choose_style(tab, style)
    if tab.is_visible("All blocks") { tab.click("All blocks") }
    expect tab.texts(css(".blocks small")).last() == where_it_is
    expect tab.count(css("#sheet [data-block=Side]")) == count
  }
}

fn choose_style(tab: BrowserTab, style: Str) {
  tab.click(role(:tab, "Box"))
  tab.click(style)
  tab.click(role(:tab, "Blocks"))
}

test "a label that a sleeve moves to the bottom goes back in a tuck box, unless it was nudged" {
  (is_nudged, face) = each((false, "left"), (true, "bottom"))
  tab = open_blank_box()
  tab.click(css("#sheet [data-block='Serial label']"))
  tab.type("Face", "Left")
  choose_style(tab, "Sleeve")
  expect tab.value("Face") == "bottom"
  if is_nudged { tab.press_in(css("#viewport"), "up") }
  choose_style(tab, "Tuck box")
  expect tab.value("Face") == face and blocks_on(tab, face) == 1
}

test "a symbol can be swapped for another" {
  tab = open_still()
  tab.click("Add Symbol")
  tab.click("Fragile")
  tab.type("Size", "15000")
  expect ink_bounds(tab, "Fragile").0.height() == 15_000
}

test "a block that's too large says what size it's printed at" {
  tab = open_still()
  add_name(tab, "Top", "L")
  tab.type("Size", "39000")
  expect tab.count(css(".shrunk")) == 0
  tab.type("Size", "60000")

  // The lid is 34.8 mm deep, which leaves 28.8 mm for a capital, and 28.8 / 0.729 is 39.5.
  expect tab.texts(css(".shrunk")) == ["That's too large for its face, so it prints at 39.5 mm."]
  expect (ink_bounds(tab, "L").0.height() - 28_800).abs() < 10
}

fn open_small_print(text: Str) -> BrowserTab {
  tab = open_in_chromium()
  tab.click("Add Small print")
  tab.type("Text", text)
  tab
}

test "a legal notice that's too long is turned down, and isn't cut off halfway" {
  tab = open_small_print("FCC: ")
  tab.paste("Text", "This device complies with part 15 of the rules. ".repeat(11))
  expect tab.value("Text") == "FCC: "
  expect tab.has_text(css(".problem"), "A block holds 500 characters, and that would make 533.")
}

test "text is kept whole up to the limit, and turned down whole after it, in any alphabet" {
  set_time_limit(120s)
  tab = open_small_print("")
  for letter in ["i", "ж", "™", "🙂"] {
    for count in [501, 500] {
      tab.type("Text", "")
      tab.paste("Text", letter.repeat(count))
      expect tab.value("Text").char_count() == if count == 500 { 500 } else { 0 }
      expect tab.count(css(".problem")) == count - 500
    }
  }
}
