import ../design/samples
import ../helpers { gadget, gadget_sizing }
import ./panels { Style }

// The example's card and allowance, round a product whose size is in micrometers.
fn sized(style: Style, width: Int, height: Int, depth: Int) -> Sizing {
  Sizing { ..samples.example().sizing, style, width, height, depth }
}

// On US Letter, A4, Tabloid, A3 and A2. Zero is too small.
fn counts(sizing: Sizing) -> List<Int> {
  PaperChoice.all
    .filter_map(choice => choice.paper)
    .map(paper => paper.split_for(sizing)?.count else 0)
}

test "a box takes the fewest pieces that fit" {
  expect counts(sized(:tuck, 66_000, 91_200, 32_000)) == [1, 1, 1, 1, 1]
  expect counts(sized(:tuck, 66_000, 91_210, 32_000)) == [1, 2, 1, 1, 1]
  expect counts(sized(:tuck, 100_000, 100_000, 100_000)) == [4, 4, 2, 2, 1]
  expect counts(sized(:tuck, 200_000, 140_000, 50_000)) == [0, 0, 2, 2, 1]
  expect counts(sized(:tuck, 600_000, 600_000, 600_000)) == [0, 0, 0, 0, 0]
  expect counts(sized(:sleeve, 150_000, 100_000, 60_000)) == [2, 2, 1, 1, 1]
  expect counts(sized(:sleeve, 150_000, 200_000, 100_000)) == [4, 4, 2, 2, 2]
}

test "a piece needs 7 mm all round, and 5 mm more above it" {
  // A sleeve's pieces are 2 mm longer than its product, and that runs down the sheet.
  expect PaperChoice.a4.paper?.split_for(sized(:sleeve, 276_000, 100_000, 60_000)) == Split.two
  expect PaperChoice.a4.paper?.split_for(sized(:sleeve, 276_001, 100_000, 60_000)) is none

  // Across it, the front, the bottom and a tab are 19.2 mm more than the height and the depth.
  expect PaperChoice.a4.paper?.split_for(sized(:sleeve, 276_000, 116_800, 60_000)) == Split.two
  expect PaperChoice.a4.paper?.split_for(sized(:sleeve, 276_000, 116_801, 60_000)) == Split.four
}

test "each piece's sheet is turned its own way" {
  carton = sized(:sleeve, 150_000, 200_000, 100_000).carton(:four)
  expect carton.pieces().map(piece => PaperChoice.a4.paper?.page(carton, piece)?.width())
    == [some(297_000), some(210_000), some(297_000), some(210_000)]
}

test "Automatic is A4, or else A3, or else just large enough" {
  widths = [66_000, 120_000, 200_000].map(
    width => PaperChoice.automatic.page(sized(:tuck, width, 88_000, 32_000).carton(:one), 1).width()
  )

  expect widths == [297_000, 420_000, 503_600]
}

test "a notch changes neither the number of pieces nor their pages" (
  sizing: Sizing,
  paper: PaperChoice,
) {
  [plain, notched] = [false, true].map(has_notch => {
    carton = Sizing { ..sizing, has_notch }.carton(paper.split_for(Sizing { ..sizing, has_notch }))
    carton.pieces().map(piece => paper.page(carton, piece))
  }) else panic("there are two")

  expect notched == plain
}

fn whole_on(carton: Carton) -> List<PaperChoice> {
  PaperChoice.all.filter(choice => choice.paper?.page(carton, 1) is not none)
}

test "paper holds a box in one piece only if the pattern fits with its bleed and margins" {
  all_five = [PaperChoice.letter, :a4, :tabloid, :a3, :a2]

  // The tuck box's pattern is 206.5 × 191.5 mm, and the sleeve's is 264.5 × 62 mm.
  expect whole_on(gadget(:tuck)) == all_five and whole_on(gadget(:sleeve)) == all_five
  expect whole_on(Sizing { ..gadget_sizing(:tuck), height: 94_501 }.carton(:one))
    == [PaperChoice.letter, :tabloid, :a3, :a2]
  expect whole_on(Sizing { ..gadget_sizing(:sleeve), height: 90_500 }.carton(:one))
    == [PaperChoice.a4, :tabloid, :a3, :a2]
  expect whole_on(Sizing { ..gadget_sizing(:tuck), width: 600_000 }.carton(:one)).is_empty()
}
