# First Product Box Builder

This page makes cartons for a product's first prototypes. You enter the product's size and design
the box on a model that turns, and it gives you a cutting pattern with a different serial number on
every box. It runs in the browser, with no server.

It's written in Stet, whose pages are experimental, and it has been tried only in Chromium.

    stet run --watch    # serves it at http://127.0.0.1:8080
    stet prove          # proves the claims
    stet test           # runs the tests, some of them in Chromium
    stet release        # writes the site to site/dist

## A first run of boxes

1. In the "…" menu, choose **Start a blank box**.
2. In **Box**, enter a Width of 120, a Height of 80 and a Depth of 35. Leave the card at 0.4 mm and
   the allowance at 1 mm, and for Paper choose **A4 (2 pieces)**. Free inside is now
   122 × 82 × 37 mm, Outside is 123.6 × 83.6 × 38.6 mm, and each piece is 175 × 163.7 mm.
3. Click **Front** under the model and **Name** above it, and change the text to "Lark". A serial
   label is on the bottom already.
4. In **Run**, set Boxes to 5 and Prefix to `LARK-`. **Before you print** says "Nothing overlaps,
   and nothing is too small or too faint."
5. Click **Export**. It shows LARK-0001 to LARK-0005, and says "The run needs 10 sheets of
   297 × 210 mm".
6. Click **PDF**, which downloads the ten pages as `lark-LARK-0001-to-LARK-0005.pdf`. Print them at
   actual size, check that each cut line is 175 mm wide, and follow the steps in **Export**.

**Colors** has schemes and stripes, and **Unfold** shows how the sheet becomes the box. The "…" menu
also saves the design as a file, and lists the keys.

## What's proved and what's only tested

These things are proved for both styles of box, in any number of pieces and at every size that the
page accepts:

- The inside clears the product by the allowance.
- Text reads the chosen way up once the box is folded, and never lands on a glued or hidden flap.
- Every box in a run gets its own serial number.

Each subject below gives its rules, and then says just what's proved about them. **Any other rule is
only tested,** and so are the model, dragging, undo and saving. Every proof has these gaps:

- Card is taken to be flat slabs that meet at sharp right angles. Real card bends round a crease,
  and nobody has yet cut out one of these boxes, so make one before you print a run.
- Each *panel* (a wall, lid, flap or glue tab) is taken to be a rectangle. It's only tested that the
  cut follows the panels, with its tapers and curves.
- The proofs start from a design and stop at shapes on the flat sheet. It's only tested that the
  design is what you entered, that the page's figures are right, and that the page and the files
  draw those shapes in place, at true size, and add only a caption.
- The page could still stop with an error, as it would if a number overflowed. The limits on sizes
  and serials are checked at run time, and so is that a saved design has a serial label.

No print shop has opened the PDFs, and no real scanner has read the barcodes.

## The rules

### Sizes

- A box is a tuck box or a sleeve. Products are 10 to 600 mm a side, and card is 0.2 to 3 mm thick.
- The allowance, from 0 to 20 mm, is the gap on *each* side of the product, and a sleeve overhangs
  each end by that much. No room is added for creases. The model draws card with no thickness.
- Lengths are in millimeters, with a decimal point or a comma, and are rounded up to 0.01 mm.

It's proved that no card comes closer to the product than the allowance, and that each wall and lid
is at most one thickness further off and is large enough to cover its side. The panels don't overlap
on the sheet, each ends up where folding puts it, and the crease lines are exactly where they fold.

### Entries

- What you type in **Box** or **Run** counts when you press Enter or an arrow that steps it, or leave
  the field in any way. The field then shows the value in use. A reload drops an unfinished entry.
- An entry that's turned down changes nothing. Each field has its own message, which shows over
  every panel and dialog until you dismiss it, give that field an entry that it takes, or reload. A
  message about a length always gives the one in use, even after an Undo.

### Blocks

A *block* is a name, a feature list, small print, a serial label, a symbol or a logo. Drag one onto
any face, and click it to change its text, its size and its way up.

- "Upright" on the top reads from the front. On the bottom, it reads with the box tipped onto its
  back.
- Blocks keep a margin of 3 mm from each edge, or less on a face under 18 mm. One that's too large
  is shrunk, and never cropped. Text breaks into the lines that need the least shrinking.
- A block holds 500 characters, and an entry that would pass that is turned down.
- The four fonts cover most European languages, in Latin, Greek and Cyrillic. Any kind of space
  prints as a plain one, and a character that can't be seen, such as a soft hyphen, is left out.
- A sleeve has no left or right. Blocks there are kept but not printed, except that a serial label
  is printed on the bottom.
- The last serial label can't be deleted, and labels print over everything else.

It's proved that every block is the chosen way up on the folded box and isn't mirrored, and that
nudging it or finding it a free spot doesn't turn it. All of its ink is inside its face's margin and
at least 1 mm from every other panel, and no card is in front of that face. One that has its whole
face is shrunk no more than it has to be, and each piece's artwork has every block on its faces,
whole. It's only tested that a block is drawn upright with what you chose, and that the controls set
and keep its way up.

### Logos

- A logo comes from a PNG, a JPEG or a WebP, and is traced in one color, at 600 pixels along its
  longer side. Give it a clear background, or else a plain one with a margin. The design keeps the
  outline, so a logo that it already has never changes.
- On a clear background, a part that stands alone is printed whatever its shade. What's clear is
  never printed, and a part that's less than a tenth opaque (24 in 255) counts as clear.
- If no pixel is clear, the background is the most common color round the picture's border. A part
  that stands alone is then printed if its red, green or blue differs from that by at least 55 in
  255, as #c8c8c8 does from white, however strong the other parts are. A fainter one is printed only
  if the whole logo is faint.

Tracing is only tested, and it has these limits:

- A pale part that touches a much stronger one is left bare, as white letters on a red badge are.
- Dark lettering on a colored badge may come out as a slab, and needs a one-color picture.
- A white logo with a soft shadow, on a clear background, is traced as its shadow, unless that's
  very light. Use a picture that has no shadow.
- A picture with no margin and no clear pixels may come out as its negative, and there's no switch
  to invert it.
- A shaded background, or a heavily compressed JPEG, may leave patches or specks.

### Colors and stripes

- Colors are RGB, and bleed 2 mm past every cut edge.
- Stripes meet across every fold and seam. At a seam, a wall's cut edge shows, one thickness wide,
  and a stripe runs straight across it.
- Each glue tab has a bare patch, which keeps 2 mm from its edges.

It's proved that two panels which meet at a crease or a seam agree on where a stripe crosses it, and
that each glue patch is on its tab and clear of the other panels' bleed. The painting itself is only
tested, and so is that a stripe meets at a lid's free edges.

### The thumb notch

- **Thumb notch**, in **Box**, is part of the design, and is off in both samples. A sleeve has no
  notch and no switch, but the design remembers it for a tuck box.
- It's a half circle, true to 0.1 mm, in the middle of the front's top edge. It's 20 mm across, or a
  third of the product's width or height, whichever is least. The lid's tuck flap lies behind it, so
  the product never shows and no block can be dropped there.
- It's part of its piece's one closed cut, and the model shows it. The background and the stripes
  are printed right across it. It changes no size, crease, glue patch or number of sheets.
- A block that would come within its margin of the rectangle round the notch is printed below it,
  and is shrunk if it no longer fits. If it was put to one side and would be larger there, it stays
  on that side. No other block moves, and turning the notch off puts them all back.

It's proved that only a tuck box's front has a notch, at that place and size, that the flap is
behind all of it, and that it moves no panel, crease or glue patch. Every block keeps its margin from
it, one below it is shrunk no more than it has to be, and one that's 3 mm clear of its rectangle
doesn't move. The curve is only tested, and so are which way a block goes and its size beside it.

### Paper and pieces

- Paper is part of the design, and is chosen in **Box** or in **Export**. Both list each paper's
  number of pieces, or "too small", and say how many sheets the boxes need, not counting markings.
- **Automatic**, which both samples have, is A4 if the box fits that whole, or else A3, or else a
  page that's just large enough. It and **Just large enough** always give one piece.
- On a named paper, a box takes the fewest pieces that fit: one, two or four. If even four won't
  fit, the choice stays, and the box is one piece on a page just large enough.
- Each piece has its own sheet, turned whichever way holds it, with 7 mm clear all round. Nothing is
  ever scaled.
- When there are several pieces, each needs 5 mm more above it, for a caption such as "WREN-0002,
  piece 1 of 2". That's outside the bleed and at least 5 mm inside the paper. "Above" is as the flat
  pattern shows it, so a sleeve's caption is beyond an open end. A box in one piece has none.
- Seams run only along the corners between walls, and lids and flaps stay on their walls. Blocks
  keep their face, their place and their way up. The pieces are numbered in this order:

  | | Two | Four |
  |-|-|-|
  | Tuck box | left and front; right and back | front; right; back; left |
  | Sleeve | front and bottom; back and top | front; bottom; back; top |

- The flat pattern numbers the pieces and lays each beside its neighbors, so a tuck box's four run
  4, 1, 2, 3. **Unfold** lays them apart too.
- Every seam has a glue tab, hidden inside a tuck box's left or right wall, or a sleeve's front or
  back. Tabs are as wide as a one-piece box's, but two that would touch stop one thickness apart.
- A box in pieces has the same room inside, and grows outward by one thickness of card, across a
  tuck box's width or a sleeve's depth.

It's proved that a named paper gets the fewest pieces that fit, each on a page of its size, or else
the one larger page, and that panels and captions keep those distances from the page's edges. Each
panel is on exactly one piece, and each face is where the table says. Each corner between walls has a
crease or a tab, never both, and a tab lies against its wall and touches no other tab and no flap.
It's only tested that the exported lines glue up into that box, and which paper each choice means.

### Serial numbers

- A run has up to 250 boxes. Two serials are the same if they print the same, as A with 10001 and A1
  with 1 do.
- The page records every serial that's downloaded, and every tab shares that record. Undo, a new
  box, an opened file and a reload leave it alone.
- **The record knows only this one browser,** since the page began to keep it, and clearing the
  site's data erases it. A design's file doesn't carry it, so another browser can export the same
  serials with no warning.
- **Start the next run** starts one past the highest number whose serial, with the present prefix,
  is listed or was exported. It isn't offered if that passes 99,999,999. The page never changes the
  numbers by itself, and you can type any first number.
- **Run** ticks the serials that were exported. You can export them again, but **Export** first says
  how many there are, gives the first and the last, and offers the next run. The dialog's own
  downloads bring no warning until it's opened again, but another tab's do at once.
- If the browser won't store a download's serials, you still get the file, and **Export** says so.
  It also says if some of the record can't be read, and no next run is offered then.

It's proved that a run has a different serial for each box, and that every box has a label. Given
the record, a run's repeats are all found and nothing else is counted, and the next run starts where
it should and repeats nothing. Keeping the record is only tested, and so is that a label's bars and
letters spell its serial.

### Warnings

**Before you print** and **Export** give each warning that's true of any box in the run, once, and
none stops an export. A label changes size when its number gains a digit, so it may overlap a block
on only some boxes. You're warned if:

- the allowance is less than the card's thickness, so that the box may be tight;
- the paper is too small, with the papers that would do, or that none would;
- serial labels are on different pieces, so that each box's pieces have to be kept together;
- a block overlaps another, is empty or too faint, has a letter that its font lacks, or is on a
  sleeve's open end;
- text is too small to read, or a label too small to scan. A logo or a symbol is never too small.

It's proved that the warnings look at a serial of each length in the run. That serials of one length
get labels of the same size and place is only tested, as are the warnings themselves.

### Downloads

- The PDF goes box by box, with a page for each piece in order. Cut, crease and glue are separate
  layers, and each is a spot color. With the lines turned off, it ends with a page of markings for
  each piece.
- The zip has an SVG file for each piece of each box, such as `boxes/WREN-0002-piece-1.svg`, and a
  list of serials with a row for each box. Each piece also has a cut, a crease and a glue file, such
  as `cut-piece-1.svg`, which line up with its artwork and are there even if they're empty.
- Lettering is exported as outlines. A page or a file of markings has no caption.
- The steps in **Export** give each piece's width, and say which tab goes inside which wall.

It's proved that the run's list of sheets has each piece of each box once, in order, under that box's
serial. It's only tested that the files follow that list, with each box's own labels and captions.

### Saved and earlier designs

- The browser saves the design at each change. If it can't be read, the page shows the example, says
  so, and offers exactly what was saved as a file. That outlasts changes and reloads, and dismissing
  it discards what was saved.
- An older design opens with Automatic paper and no notch, if it doesn't give them. An older version
  of the page may drop either one.
- Starting a blank box, starting from the example, opening a file and choosing an earlier design
  each add the design on screen to **Earlier designs**, unless it's an untouched sample. One that's
  there already moves to the front. Undo and Redo add nothing and remove nothing.
- That list has the last five, newest first, through reloads and in every tab. A chosen design stays
  until newer ones push it out, so choosing the oldest of five may push it out at once.
- Each is listed by the first name on the box, or "Unnamed box", and its product's size, so two may
  look alike. A list that can't be read shows as empty, with no message.
- If the browser won't store the design, it's replaced only if you agree to save it as a file.

It's proved that an added design goes first, isn't listed twice and leaves the rest in order, and
that only the oldest of five is dropped, and only for a new one. It's only tested that each way of
replacing a design adds it.

## The code

All of it is in `site/src`. The first six folders have no vars or views.

| | |
|-|-|
| `geometry/` | Points, rectangles and outlines, in whole micrometers |
| `box/` | Panels, hinges, pieces, sizes, markings and paper |
| `art/` | Blocks, lettering, logos, stripes and serials, and how they're placed on the sheet |
| `design/` | The design that's saved, its entries, warnings, sheets and ink, and the list of earlier ones |
| `files/` | The PDF, the SVG files, the zip and their names |
| `model/` | Folding by degrees, the camera, and what's under the pointer |
| `studio`, `earlier`, `unread`, `exports`, `editor`, `dragging`, `viewer` | The page's state |
| `ui/` | The views |

The proofs are in `box/carton_rules.stet` and `art/placing_rules.stet`, and beside the code. Tests
share `helpers.tests` and `page_helpers.tests`, and `first_run.tests` follows the example above.

The tests also have five readers. None calls the code that wrote what it reads, and it has to stay
that way, or one slip would change both.

- `folded_sheet.tests` folds a piece from its cut and crease lines alone.
- `glued_box.tests` glues those pieces together by their glue lines, and measures the room inside.
- `scanner.tests` scans a label's ink, with the Code 128 table from Chromium's PDF engine.
- `files/pdf_reader.tests` and `files/svg_reader.tests` read each shape's place back from a file.

The letters are traced from the DejaVu fonts by `fonts/trace.py`, under `fonts/LICENSE`.

The page uses Stet's look, icons, tabs, dialogs, menus, toasts, tooltips, shortcuts and uploads, and
its zoomable, gestures, undo and space packages. It leaves extra/panes, since the three columns have
to become one on a phone, and extra/data_table, since its lists are rows of buttons, with no columns
to sort or filter.
