# First Product Box Builder

Design a carton for your first prototypes on a model that turns, and print its cutting pattern with
a different serial number on every box. It runs in the browser, with no server, and keeps your
design there.

It's written in Stet, whose pages are experimental. It has been tried only in Chromium.

    stet run --watch    # serves it at http://127.0.0.1:8080
    stet prove          # proves the claims
    stet test           # runs the tests, some of them in Chromium
    stet release        # writes the site to site/dist

## Using it

1. In **Box**, enter the product's size, the card's thickness and the allowance, pick a tuck box or
   a sleeve, and choose your paper. A tuck box can have a thumb notch.
2. Drag a name, a feature list, small print, a serial label or a symbol onto any face, or choose a
   picture of your logo. Click a block to change its text, its size and its way up.
3. In **Colors**, pick a scheme and add stripes. In **Run**, say how many boxes you need.
4. **Export** gives a PDF with a page for each piece of each box, or a zip of SVG files. Cut, crease
   and glue are separate layers. In the PDF each is a spot color, and in the zip each has its own
   file too.

**Unfold** shows how the sheet becomes the box. The "…" menu saves the design as a file, starts a
blank one, leads to earlier ones, and lists the keys.

## Entries

- What you type in **Box** or **Run** counts when you press Enter or an arrow that steps it, or leave
  the field in any way. The field then shows the value that's in use. Reloading the page while
  you're still typing drops the entry.
- An entry that's turned down changes nothing. Its message shows over every panel and dialog, and
  each field has its own. It stays until you dismiss it, give that field an entry that it takes, or
  reload. A message about a length always gives the one that's now in use, even after an Undo.

## Warnings

- **Before you print** and **Export** give each warning that's true of any box in the run, once. A
  label changes size when its number gains a digit, so it may overlap a block on only some boxes.
- Only text and serial labels are ever called too small. Logos and symbols aren't, at any size.

## Logos

- A logo comes from a PNG, a JPEG or a WebP, and is traced in one color, at 600 pixels along its
  longer side. Give it a clear background, or else a plain one with a margin. A design keeps the
  traced outline, so a logo that it already has never changes.
- **On a plain background,** a part that stands alone is printed if its red, green or blue differs
  from the background's by at least 55 in 255, as #c8c8c8 does from white. That holds however strong
  the other parts are. A fainter one is printed only if the whole logo is faint.
- **On a clear background,** a part that stands alone is printed whatever its shade. What's clear is
  never printed, and a part that's less than a tenth opaque (24 in 255) counts as clear.
- A pale part that touches a much stronger one is left bare, as white letters on a red badge are.
- Dark lettering on a colored badge may come out as a slab. Such a logo needs a one-color picture.
- A white logo with a soft shadow, on a clear background, is traced as its shadow, unless that
  shadow is very light. Use a picture that has none.
- If a picture has no clear pixels, the most common color round its edge is taken as the background.
  So one with no margin may come out as its negative, and there's no switch to invert it. A shaded
  background, or a heavily compressed JPEG, may leave patches or specks.

## The thumb notch

- **Thumb notch**, in **Box**, is part of the design. It's off in both samples, and in every design
  from before there was one.
- It's a half circle, cut out of the middle of the front's top edge, where the lid tucks in. It's
  20 mm across, or a third of the product's width or height, whichever is least, and half as deep.
  The cut strays less than 0.1 mm from a true half circle. The bottom gets none.
- It's part of the piece's one closed cut, in the flat pattern, the PDF and the zip, and the model
  shows it. It changes no size, crease or glue patch, nor the number of pieces or sheets.
- Once the box is closed, the lid's tuck flap lies behind all of it, so the product never shows.
- It never cuts into a block. Blocks keep their margin from it, as they do from any edge.
- A sleeve has no notch and no switch, but the design remembers it for a tuck box.
- With the notch off, and for any sleeve, both downloads are as they were before there was one.
- An older version of the page may drop a design's notch, or its paper.

## Paper and pieces

- Paper is part of the design, and is chosen in **Box** or in **Export**. **Automatic** is A4 if the
  box fits that in one piece, or else A3, or else a page that's just large enough. Both samples have
  it, and so does every design from before there was a choice.
- On a named paper, a box takes the fewest pieces that fit: one, two or four. Automatic and "Just
  large enough" always give one. The list shows each paper's number of pieces, or "too small", and
  both places say how many sheets the run needs.
- Each piece has its own sheet, turned whichever way holds it, with 7 mm clear all round. When there
  are several, each needs 5 mm more above it, for a caption. Nothing is ever scaled.
- If even four won't fit, the choice stays, and the box is one piece on a page just large enough.
  **Before you print** and **Export** say so, and name the papers that would do, or say that none
  would.
- Seams run only along the corners between walls, and lids and flaps stay on their walls. The pieces
  are numbered in this order:

  | | Two | Four |
  |-|-|-|
  | Tuck box | left and front; right and back | front; right; back; left |
  | Sleeve | front and bottom; back and top | front; bottom; back; top |

- Every seam has a glue tab with a bare patch, hidden inside a tuck box's left or right wall, or a
  sleeve's front or back. A tab is as wide as a one-piece box's, but narrower where two would touch.
- Free inside doesn't change. The box grows outward by one thickness of card, across a tuck box's
  width or a sleeve's depth.
- Blocks keep their face, their place on it and their way up. Stripes meet across every seam, and
  every cut edge has its bleed. The flat pattern numbers the pieces, and **Unfold** lays them apart.
- The PDF goes box by box, with each box's pieces in order. With the lines turned off, it ends with
  a page of markings for each piece. The zip has artwork for each piece of each box, and cut, crease
  and glue files for each piece, which line up with it. Its list of serials has a row for each box.
- A caption reads like "WREN-0002, piece 1 of 2". It's outside the cut and the bleed, and at least
  5 mm inside the paper. A box in one piece has none.
- If serial labels are on different pieces, **Before you print** and **Export** warn you to keep
  each box's pieces together.
- The steps in **Export** give each piece's width, and say which tab goes inside which wall.

## Exported serials

- The page records every serial that's downloaded, as a PDF or as SVG files. **The record knows only
  this one browser, and only exports from now on:** it has none that were made before the page began
  to keep it, and clearing the site's data erases it.
- It's no part of the design, and a design's file doesn't carry it. So another browser that opens the
  file can export the same serials with no warning. Undo, a new box, an opened file and a reload
  leave it alone, and every tab shares it.
- Two serials are the same if they print the same, as A with 10001 and A1 with 1 do.
- "Start the next run" starts one past the highest number whose serial, with the present prefix, is
  listed or was exported. It isn't offered if that passes 99,999,999. The page never changes the
  numbers by itself, and you can type any first number.
- **Run** ticks the serials that were exported. You can export them again, but **Export** first says
  how many there are, gives the first and the last, and offers the next run. The dialog's own
  downloads bring no warning until it's opened again. Another tab's do at once.
- If the browser won't store a download's serials, you still get the file, and **Export** says so.
  It also says if some of the record can't be read, and no next run is offered then.

## Earlier designs

- Starting a blank box, starting from the example and opening a file each keep the design that they
  replace. The last five are kept, through reloads, and every tab shares them.
- **Earlier designs**, in the "…" menu, lists them newest first, each with the first name on the box
  (or "Unnamed box") and its product's size. Choosing one keeps the design on screen in the same
  way. The chosen one stays in the list until newer ones push it out, so choosing the oldest of five
  may push it out at once. Two may share a caption, as when only their colors or their paper differ.
- The untouched example and the untouched blank box aren't kept. A design that's already there moves
  to the front. Undo and Redo keep nothing, and remove nothing.
- If the browser won't store the design, it's replaced only if you agree to save it as a file.
- A list of earlier designs that can't be read shows as empty, with no message.
- If the saved design can't be read, the page shows the example, says so, and offers exactly what was
  saved as a file. That outlasts changes and reloads. Dismissing it discards what was saved.

## The rules, and how they're checked

The proofs cover both styles, in one, two and four pieces, and every size that the page accepts. A
*panel* is any wall, lid, flap or glue tab. A *block* is anything that you put on a face.

These gaps apply to every rule:

- **Real card.** The proofs treat card as flat slabs that meet at sharp right angles. Real card bends
  round a crease, and nobody has yet cut out one of these boxes, so make one before you print a run.
- **What you enter.** It's only tested that the box is worked out from the sizes, the paper and the
  numbers that you entered, and that you're told of an entry that's turned down.
- **What you see and download.** The proofs stop at shapes on the flat sheet. It's only tested that
  the page and the files draw those shapes, in place and at true size, and add only a caption.
- **The cut line.** The proofs treat each panel as a rectangle. It's only tested that the cut follows
  them, with its tapers, its rounded corners and its notch.

| Rule | Proved | Only tested |
|-|-|-|
| Text reads the chosen way up once the box is folded. | On the folded box, every block is the chosen way up and isn't mirrored, even if it's shrunk. Nudging a block, or finding it a free spot, doesn't turn it. | That a block shows the letters, symbol or logo that you chose, and that they start out upright. That the buttons choose the way that they name, and that dragging a block or changing its face keeps it. |
| Text never lands on a glued or hidden flap. | All of a block's ink is inside its face's margin, and at least 1 mm from every other panel. No card is ever in front of a face. Each piece's artwork has every block on its faces. | That you're warned if a block is covered by another on any box of the run, or if text is too small or too faint to read. |
| The inside clears the product by the allowance. | No card comes closer to the product than the allowance. No wall or lid is further off than the allowance and one thickness of card. Each covers its side of the product, but for a notch. The crease lines are exactly where the panels fold. | The figures on the page, such as Free inside. |
| Every box in a run gets its own serial number. | A run has one serial for each box, and no two are the same. Every box has at least one label. | That each page and file has its own box's labels, on top of the other blocks. That a label's bars and letters spell that serial, and that you're warned if it's too small to scan. |
| "Start the next run" never gives a serial that this browser has recorded as exported. | The next run repeats no serial of the present run or of the record, whatever prefix made it. It starts one past the highest number that's been used with the present prefix, unless that's too high. | That each download gets into the record and stays there, in every tab, and that the buttons start that run. |
| No serial is exported again without your being told first, if this browser recorded it. Downloading again from the same open dialog brings no warning. | Given a list of exported serials, the run's repeats are all found, and nothing else is counted. | That the dialog is given every download but its own, and shows the count, the first and the last. |
| Starting or opening a design never loses the one before, until five others have been kept. | A design that's kept goes first, isn't listed twice, and leaves the rest in order. Only the oldest of five is dropped, and only for a new one. | That each way of replacing a design keeps it, unless it's an untouched sample, and that the list is stored and shared. |
| Stripes continue across folds and seams. | Two panels that meet at a crease or a glued seam agree on where a stripe crosses it. | That the stripe is painted there, at the chosen place, width and slant. That it also meets at a lid's free edges. |
| Unless you're told that your paper is too small, every piece lies whole on it at true size. | A named paper gets the fewest pieces that fit it, and each one's page is then that paper's size. Every panel is at least 7 mm inside its page, and 12 mm from the top if there are several pieces. If neither one, two nor four pieces fit, the box is one piece on a page just large enough. | That you're told so in both places, with the papers that would do. That each choice means the paper that it names, and which one Automatic picks. |
| Glued together, the pieces make one box with each face once. | Each panel is on exactly one piece, and each face is on the piece that "Paper and pieces" gives. Each corner between walls has a crease or a tab, and never both. A tab lies against the inside of its wall, and touches no other tab and no flap. | That the exported lines glue up into that box, how wide the tabs are, and what the steps in Export say. |
| Every box gets each of its pieces exactly once, and they bear no serial but its own. | The run's list of sheets goes box by box, has each piece in order under that box's serial, and repeats none. | That the PDF and the zip follow that list, and that each sheet's labels and caption spell its own serial. |
| The product never shows through the notch. | Only a tuck box's front has a notch, in the middle of its top edge, at the size that "The thumb notch" gives. In the closed box the lid's tuck flap is right behind all of it, even with the flap's corners rounded. | That the cut is within 0.1 mm of a half circle. |
| The notch never cuts into a block. | All of a block's ink is beside the notch or below it, by the face's margin. A block that isn't within 3 mm of the rectangle round the notch stays as it would be without one. | Whether a block that's in the way goes below the notch or beside it. |
| With the notch off, and for any sleeve, the downloads are as they were before there was a notch. | The switch moves no panel, crease or glue patch, and changes neither Free inside nor Outside. | That it changes no sleeve's files, and no box's pieces or pages. That the example's files are byte for byte as they were, in both styles and in one, two and four pieces. |

It's also proved that:

- The panels don't overlap on the sheet, and each one ends up where folding on its crease puts it.
- Every glue patch is on its tab, and clear of the 2 mm of bleed round the other panels. That the
  background and the stripes leave it bare is only tested.
- A block is shrunk no more than it has to be to fit its face, or the room below a notch, and
  shrinking crops nothing. How far one beside a notch is shrunk is only tested, and so is breaking
  text into the lines that need the least shrinking.
- Every serial of a run is as long as one of those that the warnings look at. That serials of the
  same length get labels of the same size, in the same place, is only tested.
- A caption's ink is at least 5 mm inside the paper, and above its piece's bleed.

The proofs are in `box/carton_rules.stet` and `art/placing_rules.stet`, and beside the code. They
don't rule out the page stopping with an error, as it would if a number overflowed. The limits on
sizes and serials are checked at run time, as a field is entered or a design is read, and so is that
a saved design has a serial label.

The tests go on from there with five readers. None calls the code that wrote what it reads, and it
has to stay that way, or one slip would change both.

| | |
|-|-|
| `folded_sheet.tests` | Folds a piece from its cut and crease lines alone. |
| `glued_box.tests` | Glues those pieces together by their glue lines, checks that the last meets the first, and measures the room inside. |
| `scanner.tests` | Scans a label's ink. Its Code 128 table is the one in Chromium's PDF engine. |
| `files/pdf_reader.tests`, `files/svg_reader.tests` | Read each shape's place on the paper back from a file, for generated designs and for the page's own downloads. |

`serial_sessions.tests` and `design_sessions.tests` draw sessions in two tabs. One checks what the
page says about serials against the files that it downloaded, and the other checks the earlier
designs against a plain list. `entries.tests` types in every field of **Box** and **Run** in Chromium,
leaves it in seven ways, and checks what it shows against the stored design.

The model, dragging, undo, saving, the warnings, the bleed round the cut and logo tracing are only
tested. PDFs in one and in four pieces have been opened in Chromium, but none by a print shop, and no
real scanner has read the barcodes.

## Choices that the brief left open

- The allowance is the gap on *each* side of the product. A sleeve overhangs each end by that much.
  It may be 0, and no room is added for creases. If it's less than the card's thickness, **Before
  you print** and **Export** warn that the box may be tight, which stops no export.
- Products are 10 to 600 mm a side, card is 0.2 to 3 mm, and a run is up to 250 boxes. Lengths are
  in millimeters, with a decimal point or a comma, and are rounded up to 0.01 mm.
- The model draws card with no thickness.
- "Upright" on the top reads from the front. On the bottom, it reads with the box tipped onto its
  back.
- Blocks keep 3 mm from each edge, or less on a face under 18 mm. One that's too large is shrunk,
  and never cropped. A block holds 500 characters, and an entry that would pass that is turned down.
- A block that would come within that margin of the rectangle round a notch is printed below it, and
  is shrunk if it no longer fits. If it was put to one side of the notch and would be larger there,
  it stays on that side. No other block moves, and turning the notch off puts them all back.
- The background and the stripes are printed right across a notch, which is their bleed. Nothing can
  be dropped in it, since what shows there is a flap.
- A sleeve has no left or right. Blocks there are kept but not printed, with a warning, except that
  a serial label moves to the bottom.
- The last serial label can't be deleted, and labels print over everything else.
- Lettering is exported as outlines. The four fonts cover most European languages, in Latin, Greek
  and Cyrillic, and any other letter gets a warning. Any kind of space prints as a plain one, and a
  character that can't be seen, such as a soft hyphen, is left out.
- "Above" a piece is as the flat pattern shows it, so a sleeve's caption is beyond one of its open
  ends. The caption is part of the artwork, and a page or a file of markings has none.
- The number of sheets counts the boxes' pieces, and not the pages of markings.
- Two tabs that would touch are narrowed until they're one thickness of card apart.
- At a seam, a wall's cut edge shows, one thickness wide. A stripe runs straight across that edge,
  as it does at a one-piece box's seam.
- The flat pattern leaves each piece beside the ones that it's glued to, so a tuck box's four run 4,
  1, 2, 3.
- In the zip, a piece's files are named like `boxes/WREN-0002-piece-1.svg` and `cut-piece-1.svg`. A
  piece that has no tab or no crease still has that file, with nothing in it.
- Colors are RGB, with 2 mm of bleed. The glue patch keeps 2 mm from its tab's edges, and is left
  bare.

## The code

All of it is in `site/src`. The first five folders have no vars or views.

| | |
|-|-|
| `geometry/` | Points, rectangles and outlines, in whole micrometers |
| `box/` | Panels, hinges, pieces, sizes and markings |
| `art/` | Blocks, lettering, stripes, serials and captions, how they're placed on the sheet, and what each field takes |
| `model/` | Folding by degrees, the camera, and what's under the pointer |
| `files/` | Paper and how many pieces it takes, PDF, SVG and zip |
| `studio`, `exports`, `editor`, `dragging`, `viewer` | The page's state |
| `ui/` | The views |

The letters are traced from the DejaVu fonts by `fonts/trace.py`, under `fonts/LICENSE`.

The page uses Stet's look, icons, tabs, dialogs, menus, toasts, tooltips, shortcuts and uploads, and
its zoomable, gestures, undo and space packages. Two parts that might have fitted were left:
extra/panes, since the three columns have to become one on a phone, and extra/data_table, since the
blocks, the serials and the earlier designs are rows of buttons, with no columns to sort or filter.
