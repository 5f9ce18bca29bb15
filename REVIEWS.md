# Reviews

## 2027-01-09, after the thumb notch

I used the built page in Chromium, with real keys, clicks, files and downloads.

- 110 drawn designs, from 10 to 600 mm and 0.2 to 3 mm card, in both styles, in one, two and four
  pieces, with and without the notch. A separate script read their zips. Each cut was one line that
  didn't cross itself and was 7 mm inside its page, and each crease ended on it. Sampled points of
  each block were inside the cut, and 1 mm from every cut and crease.
- The largest run, 1,000 sheets with 500 characters on every face: 2 s as a PDF, and 5 s as a zip of
  289 MB. A four-piece PDF in Chromium's viewer. Every letter of the four fonts, by eye.
- Odd entries in Run, shortcuts behind the Export dialog, two tabs exporting, a reload just after a
  download, the same file opened twice, seven designs replaced in turn, full storage, a saved design
  cut short, and 28 logos.

I found nothing wrong with the box's sizes, its pieces or its serials.

### Bugs

**1. A logo on a plain background loses its lighter parts, and nothing says so.**

- Input: start a blank box, and add as its logo a 1200 × 400 PNG on opaque white, with a wide
  margin. It has a black disc (center 200, 200, radius 140) and, apart from it, "Acme" in #999999
  (bold 220 px sans-serif, starting at 400, 280).
- Right: the disc and the name, in one color. README.md asks only for "a clear background, or else a
  margin", and the name is plainly not the background.
- Seen: the disc alone, and "Nothing overlaps, and nothing is too small or too faint."
- The name also goes with these, as disc, name and background: #ff6600, #a7a9ac and white; black,
  #a0d2eb and white; white, #666666 and black; white, #2a7f9e and #16324f; and, as a JPEG, black,
  #a0a0a0 and white. Black, #555555 and white is traced whole.

**2. A label can cover text on some boxes of a run, while the page says that nothing overlaps.**

- Input: start a blank box, set Width to 112, turn on Thumb notch, and set First number to 9995,
  with 10 boxes. On the front, add a Name, make it "Wren" at 10 mm, and move it into the top left
  corner with Shift and the arrows (left, then up). Add a Serial label, and move it there likewise.
- Right: a warning that the label overlaps "Wren", in Before you print and in Export, since it does
  on five of the boxes. With Boxes set to 5, the page gives that warning for those same five.
- Seen: "Nothing overlaps, and nothing is too small or too faint", and no warning in Export. In the
  zip, the label cuts off the foot of "Wren" on SN-9999, and is clear of it on SN-10000.
- It needs no notch. At the example's size, take an empty prefix and the same numbers, an 8 mm label
  in the middle of the front, and "Not for resale" as 3 mm small print, 67% of the way down. Ten
  boxes get no warning, and the first five alone get one.

**3. On a clear background, a #999999 name beside a black mark is lost, or loses some letters.**

- Input: the picture in bug 1, with a clear background in place of the white.
- Right: the disc and the name. README.md says that "a pale part is printed if it stands alone on a
  clear background", and the name is traced whole in #989898 and in #9a9a9a.
- Seen: the disc and a few specks, with no warning. With the picture 1000 wide in place of 1200,
  "Acme" is traced as "Ac".

### For the owner to decide

- **Another browser repeats serials with no warning,** as README.md says. I exported WREN-0077, and
  opened that design as a file in a second browser, whose Export offered WREN-0077 and said nothing.
  Two founders who share a file could print the same serials. Should the file carry the record?
- **If the list of earlier designs is damaged, all of it goes without a word.** With its stored text
  cut short, or with one unknown paper in one of its five designs, Earlier designs says "There are
  none." A damaged current design is reported and offered as a file. Should these be? I had to do
  the damage by hand.
- **Dark lettering on a colored badge is traced as a solid slab,** with no warning. I tried black on
  a #ffd200 rounded rectangle, on clear and on white, and on #ee1111 on clear. README.md says that a
  logo is traced in one color, and the model shows the slab, but such a logo can't be used.
