// Designs that older versions of the page wrote. Their texts are never to be brought up to date.
import json
import test_tabs { BrowserTab, becomes_true, css }
import ./design/design { Design }
import ./design/samples
import ./notch { has_notch }
import ./page_helpers { choose, open_file, open_still }

with test_tabs

// A blank box of this width, exactly as the page wrote it before a design had paper.
fn before_paper(width: Int) -> Text {
  [
    `{"carton":{"style":"tuck","width":`,
    "{width}000",
    `,"height":88000,"depth":32000,"thickness":400,"allowance":1000},"run":{"prefix":"SN-",`,
    `"first":1,"count":10},"scheme":{"ground":"#ffffff","ink":"#1a1a1a","accent":"#d92b3a",`,
    `"second":"#c9ced6"},"stripes":[],"blocks":{"all":[{"id":1,"content":"serial","position":`,
    `{"face":"bottom","spot":{"x":5000,"y":5000},"up":"top"},"size":3000,"font":"plain",`,
    `"align":"center","tone":"ink"}]}}`,
  ].join("")
}

// A blank box of this depth on A3, exactly as the page wrote it before there was a notch.
fn before_the_notch(depth: Int) -> Text {
  [
    `{"carton":{"style":"tuck","width":66000,"height":88000,"depth":`,
    "{depth}000",
    `,"thickness":400,"allowance":1000},"run":{"prefix":"SN-","first":1,"count":10},`,
    `"scheme":{"ground":"#ffffff","ink":"#1a1a1a","accent":"#d92b3a","second":"#c9ced6"},`,
    `"stripes":[],"blocks":{"all":[{"id":1,"content":"serial","position":{"face":"bottom",`,
    `"spot":{"x":5000,"y":5000},"up":"top"},"size":3000,"font":"plain","align":"center",`,
    `"tone":"ink"}]},"paper":"a3"}`,
  ].join("")
}

type Place = saved | earlier | file

// Opens an older design from each place in turn. The three are told apart by their `lengths` in
// `field`, and `caption` is the earlier one's. After each, `spoil` makes `check` false again.
fn open_from_each_place(
  older: fn(Int) -> Text,
  field: Str,
  lengths: [Int; 3],
  caption: Str,
  check: fn(BrowserTab),
  spoil: fn(BrowserTab),
) {
  tab = open_still()
  tab.store(:local, "design", older(lengths[0]), is_heard: false)
  tab.store(:local, "replaced-designs", "[{older(lengths[1])}]", is_heard: false)
  for i, place in Place.all {
    match place {
      :saved => tab.reload()
      :earlier => {
        choose(tab, "Earlier designs")
        tab.click(caption)
      }
      :file => open_file(tab, older(lengths[2]))
    }

    expect becomes_true(1s, () => tab.value(field) == "{lengths[i]}")
    expect not tab.has_text(css("body"), "couldn't be read")
    expect not tab.has_text(css("body"), "isn't a design")
    check(tab)
    spoil(tab)
  }
}

test "a design from before there was paper opens with Automatic, wherever it was" {
  open_from_each_place(
    before_paper,
    "Width",
    [101, 102, 103],
    caption: "Unnamed box, 102 × 88 × 32 mm",
    check: tab => { expect tab.value(css("#box-paper")) == "automatic" },
    spoil: tab => tab.type(css("#box-paper"), "a3"),
  )

  expect json.decode<Design>(before_paper(66)) == samples.blank()
}

test "a design from before there was a notch opens with none, wherever it was" {
  open_from_each_place(
    before_the_notch,
    "Depth",
    [41, 42, 43],
    caption: "Unnamed box, 66 × 88 × 42 mm",
    check: tab => { expect not has_notch(tab) },
    spoil: tab => tab.click("Thumb notch"),
  )

  expect json.decode<Design>(before_the_notch(32)) == Design { ..samples.blank(), paper: :a3 }
}
