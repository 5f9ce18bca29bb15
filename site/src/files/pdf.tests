import ../art/samples
import ../art/serials { Run }
import ../box/carton { Carton }
import ../helpers { gadget }
import ./paper { Paper, fitted_page, papers_for }

fn three_sleeves() -> Design {
  Design {
    ..samples.blank(),
    carton: gadget(:sleeve),
    run: Run { prefix: "A", first: 7, count: 3 },
  }
}

fn between(text: Str, before: Str, after: Str) -> Text {
  rest = text.cut_text(before).1 else panic("there's no {before}")
  rest.cut_text(after).0
}

fn number(text: Str) -> Int { text.trim().to_int() else panic("{text} isn't a number") }

// Finds an object as a reader does, by the index at the end of the file.
fn object(pdf: Str, id: Int) -> Text {
  index_at = number(between(pdf, "startxref\n", "\n"))
  entry = pdf[index_at..].lines()[2 + id]
  body =
    pdf[number(entry.cut(' ').0)..].strip_prefix("{id} 0 obj\n") else panic("the index is wrong")
  body.cut_text("\nendobj").0
}

fn referenced(list: Str) -> List<Int> {
  list.split_text(" 0 R").list().filter(id => not id.is_blank()).map(number)
}

// What's drawn on each page.
fn pages(pdf: Str) -> List<Text> {
  referenced(between(object(pdf, 2), "/Kids [", "]")).map(page => {
    referenced(between(object(pdf, page), "/Contents [", "]"))
      .map(id => stream(object(pdf, id)))
      .join("\n")
  })
}

fn stream(body: Str) -> Text {
  content = between(body, "stream\n", "\nendstream")
  expect content.size == number(between(body, "/Length ", " "))
  content
}

test "each box has a page with the artwork, its own label and no other, and the markings" {
  design = three_sleeves()
  drawn = pages(run_pdf(design, fitted_page(design.carton), true))
  labels = ["A0007", "A0008", "A0009"].map(serial => filled(design.label_inks(serial)))
  expect drawn.size == 3
  for i, page in drawn {
    expect labels.map(label => page.contains(label)) == [i == 0, i == 1, i == 2]
    expect page.contains(filled(design.shared_inks()))
    expect between(page, "/Layer1", "EMC").contains("/Cut CS 1 SCN 0.2 w [] 0 d\n0 0 m\n92.5 0 l")
    expect between(page, "/Layer2", "EMC")
      .contains("/Crease CS 1 SCN 0.2 w [2 1] 0 d\n-33 0 m\n-33 62 l")
    expect between(page, "/Layer3", "EMC").contains("/Glue CS 1 SCN 0.2 w [] 0 d\n127 5.5 m")
  }
}

test "the markings can be kept to a page of their own" {
  design = three_sleeves()
  drawn = pages(run_pdf(design, fitted_page(design.carton), false))
  expect drawn.map(page => page.contains("/Cut CS")) == [false, false, false, true]
  expect drawn.map(page => page.contains(" rg\n")) == [true, true, true, false]
}

test "the pattern is at its true size, in the middle of the paper" {
  design = three_sleeves()
  pdf = run_pdf(design, Paper.a4.page(design.carton) else panic("it fits"), true)
  expect pdf.contains("/MediaBox [0 0 841.890 595.276]")

  // The sheet's zero is 16.25 + 125.5 mm from the left, and 74 + 62 mm from the bottom.
  expect pages(pdf)[0].contains("q 2.834646 0 0 -2.834646 401.811 385.512 cm")
}

test "paper is offered only if the pattern fits with its bleed and margins" {
  // The tuck box's pattern is 206.5 × 191.5 mm, and the sleeve's is 264.5 × 62 mm.
  expect papers_for(gadget(:tuck)) == Paper.all and papers_for(gadget(:sleeve)) == Paper.all
  expect papers_for(Carton { ..gadget(:tuck), height: 94_501 })
    == [Paper.letter, :tabloid, :a3, :a2]
  expect papers_for(Carton { ..gadget(:sleeve), height: 90_500 }) == [Paper.a4, :tabloid, :a3, :a2]
  expect papers_for(Carton { ..gadget(:tuck), width: 600_000 }).is_empty()
}

expect path([:move(point(0, 0)), :curve(point(3000, 0), point(3000, 6000))])
  == "0 0 m\n2 0 3 2 3 6 c\n"
