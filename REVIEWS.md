# Reviews

The five bugs below have been fixed, and README.md gives the owner's answer to each question.

## 2027-01-09, after the thumb notch

I used the built page in Chromium, with real keys, clicks, files and downloads.

- 110 drawn designs, from 10 to 600 mm and 0.2 to 3 mm card, in both styles, in one, two and four
  pieces, with and without the notch. A separate script read their zips. Each cut was one line that
  didn't cross itself and was 7 mm inside its page, and each crease ended on it. Sampled points of
  each block were inside the cut, and 1 mm from every cut and crease.
- The largest run, 1,000 sheets with 500 characters on every face: 2 s as a PDF, and 5 s as a zip of
  289 MB. A four-piece PDF in Chromium's viewer. Every letter of the four fonts, by eye.
- Odd entries in Run, shortcuts behind the Export dialog, two tabs exporting, a reload just after a
  download, the same file opened twice, seven designs replaced in turn, full storage, a saved design
  cut short, and 28 logos.

I found nothing wrong with the box's sizes, its pieces or its serials.

### Bugs

**1. A logo on a plain background loses its lighter parts, and nothing says so.**

- Input: start a blank box, and add as its logo a 1200 × 400 PNG on opaque white, with a wide
  margin. It has a black disc (center 200, 200, radius 140) and, apart from it, "Acme" in #999999
  (bold 220 px sans-serif, starting at 400, 280).
- Right: the disc and the name, in one color. README.md asks only for "a clear background, or else a
  margin", and the name is plainly not the background.
- Seen: the disc alone, and "Nothing overlaps, and nothing is too small or too faint."
- The name also goes with these, as disc, name and background: #ff6600, #a7a9ac and white; black,
  #a0d2eb and white; white, #666666 and black; white, #2a7f9e and #16324f; and, as a JPEG, black,
  #a0a0a0 and white. Black, #555555 and white is traced whole.

**2. A label can cover text on some boxes of a run, while the page says that nothing overlaps.**

- Input: start a blank box, set Width to 112, turn on Thumb notch, and set First number to 9995,
  with 10 boxes. On the front, add a Name, make it "Wren" at 10 mm, and move it into the top left
  corner with Shift and the arrows (left, then up). Add a Serial label, and move it there likewise.
- Right: a warning that the label overlaps "Wren", in Before you print and in Export, since it does
  on five of the boxes. With Boxes set to 5, the page gives that warning for those same five.
- Seen: "Nothing overlaps, and nothing is too small or too faint", and no warning in Export. In the
  zip, the label cuts off the foot of "Wren" on SN-9999, and is clear of it on SN-10000.
- It needs no notch. At the example's size, take an empty prefix and the same numbers, an 8 mm label
  in the middle of the front, and "Not for resale" as 3 mm small print, 67% of the way down. Ten
  boxes get no warning, and the first five alone get one.

**3. On a clear background, a #999999 name beside a black mark is lost, or loses some letters.**

- Input: the picture in bug 1, with a clear background in place of the white.
- Right: the disc and the name. README.md says that "a pale part is printed if it stands alone on a
  clear background", and the name is traced whole in #989898 and in #9a9a9a.
- Seen: the disc and a few specks, with no warning. With the picture 1000 wide in place of 1200,
  "Acme" is traced as "Ac".

### For the owner to decide

- **Another browser repeats serials with no warning,** as README.md says. I exported WREN-0077, and
  opened that design as a file in a second browser, whose Export offered WREN-0077 and said nothing.
  Two founders who share a file could print the same serials. Should the file carry the record?
- **If the list of earlier designs is damaged, all of it goes without a word.** With its stored text
  cut short, or with one unknown paper in one of its five designs, Earlier designs says "There are
  none." A damaged current design is reported and offered as a file. Should these be? I had to do
  the damage by hand.
- **Dark lettering on a colored badge is traced as a solid slab,** with no warning. I tried black on
  a #ffd200 rounded rectangle, on clear and on white, and on #ee1111 on clear. README.md says that a
  logo is traced in one color, and the model shows the slab, but such a logo can't be used.

## 2027-01-09, a second review of the same code

I looked where the review above didn't, again in the built page in Chromium, and didn't retry its
three bugs.

- Changing an entry before leaving its field: 200 drawn runs of typing, arrows, Enter, Escape and
  Ctrl+Z in Width. Leaving a field by a tab, a block, a chip or Export. Shortcuts in a list box and a
  number field.
- A tab that was frozen, or left and gone back to, while another changed the design and exported.
  Going back to a page that has to load again. Clearing the site's data while the page is open.
- Touch on a phone's screen, with drops round a corner, off the box and on the unfolded glue tab.
- 14 odd texts, each through a reload and a PDF download, and an accent from an input method.
- The model, the flat pattern and Export's steps, by eye, for six extreme boxes with stripes on all
  three courses. 60 copies of a block (0.2 s for the last), and a zip of 910 MB (10 s).

### Bugs

**1. A size field can show one size while the box is made to another, too small for the product.**

- Input: in the example, replace Width's 66 with 60, and press the up arrow, which makes it 61. Then
  correct it to 66 by typing, and press Enter or Tab.
- Right: a box for a product 66 wide, with Free inside 68 × 90 × 34. SPEC.md says that the inside
  always clears the product by the chosen allowance.
- Seen: Width shows 66, but Free inside is 63 × 90 × 34, and the zip's front is 63.8 wide in place
  of 68.8. The product wouldn't go in. There's no warning on the page or in Export. Width goes on
  showing 66 after another field is changed, and shows 61 once Box has been left and opened again.
- It takes typing, an arrow, and then typing the value that the field began with. Allowance (0, up,
  1) shows 1 and uses 0.25. Card thickness (0.3, down, 0.4) shows 0.4 and uses 0.25. Ending on 67 in
  place of 66 works, and so does pressing Enter before the arrow.

**2. An entry that's turned down is dropped without a word, if the next click opens another panel.**

- Input: in the example, type "12 cm" in Width, and click the Blocks tab. Then open Export.
- Right: "Width can be 10 to 600 mm, so it's still 66", as the page says after Enter, shown where it
  can be read. A valid entry counts when it's left in this way, so the founder has reason to think
  that this one did.
- Seen: no message is left on the page, in Export, or on going back to Box. The box is still for a
  product 66 wide, where the founder's is 120.
- The same goes for clicking a block on the model or the Name chip, and for a tap on a phone. It
  also happens with Width 650, Depth 8, Allowance 25, Boxes 300 and the prefix "ACME_".

### For the owner to decide

- **A logo is never called too small.** I added "Acme" with a line of small lettering under it, and
  slid its size down to 1 mm. The page still said "nothing is too small". README.md speaks of a
  warning for any block that's too small to read. Should a logo have a least size?
- **Looking at the oldest of five earlier designs can lose it.** Choosing it keeps the design on
  screen, which pushes the chosen one out of the list at once. I then pressed Undo, as the page
  suggests, and reloaded, and it was gone. README.md allows that, but also says that the chosen one
  "stays in the list until newer ones push it out". Should another go in its place?
