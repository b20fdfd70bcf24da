# Reviews

## 2027-01-09, at commit 24c8779

Places are (x, y). A line is dragged straight from each place to the next with the tidy pen, on a
blank grid and with Mirror off, unless it says otherwise. Each case was seen on the built page in
Chromium.

### What I tried

- **The pen,** also through a program of my own that calls it: 24,000 loops, spirals, polygons and
  scribbles, with pins and Mirror, on grids from 1 by 1 up. None panicked, broke, lost an end or a
  pin, or strayed more than a pixel. Then ruled corners, stars, arrows and thin shapes. A scribble
  of 130 sweeps over a 64 by 64 grid, with Mirror on, took under 2 seconds.
- **Files:** 30 PNGs that cover every color type, depth, filter and interlacing, each compared pixel
  by pixel. Also 1024 by 1024, a file cut short, an empty one, the same file twice, a drop on the
  open dialog, and a saved file opened again. All were right.
- **The page:** Undo and Redo across palettes, Shade and Soften twice, the keys wherever the focus
  is, leaving the grid, Back after another tab has drawn, full storage (it warns), a sprite of 1 by
  64, and a phone's width.

### Bugs

Both are small. Neither loses work.

1. **A corner that README.md calls deliberate is sometimes cut off.**
   - On a 16 by 16 grid, draw through (14, 2), (3, 4) and (4, 15). That's two straight sides of 11
     steps, with a sudden turn of 85°. The pen finds no corner, removes 6 pixels, (3, 4) among them,
     and adds 4, so the corner becomes a curve. Of about 840 such corners that turn by 70° to 90°,
     11 were lost. Of 40,000 that turn by 90° or more, none was.
   - On a 24 by 24 grid, draw through (3, 1), (11, 9), (9, 7), (12, 10) and (3, 19). The hand backs
     up along its own line, and the pixels are just two exact diagonals that meet at a right angle.
     The pen moves the tip from (12, 10) to (11, 10), and says "2 corners kept". Without backing
     up, the same pixels are left alone.
   - The corner's pixel should stay in both. SPEC.md says that deliberate sharp corners are kept.
     README.md counts a sudden turn of about 70° or more, and two ruled stretches at a right angle.
     It allows for missing one in ten from a shaky hand, but these sides are exactly straight.
2. **Undo doesn't always give the pen its color back.**
   - On the first screen, add the color #ff00ff, which the pen takes. Choose the Orchard palette,
     so the pen takes #8d88a0. Press Undo.
   - The pen should be #ff00ff again. README.md says "When the palette loses the pen's color, the
     pen takes the closest one, and Undo gives it back."
   - #ff00ff is back in the palette, but the pen stays #8d88a0, so the next line is gray. It's the
     same after editing #d1343f to #2060ff, choosing Orchard and pressing Undo: the pen is #3f7ad1.

### For the owner to decide

These lie in gaps that README.md or a claim leaves. "Keep it as drawn" gets round the first six.

1. **Should a small shape that a line closes with its twin survive?** On 16 by 16 with Mirror on,
   draw a spear through (7, 1), (6, 2), (6, 4), (7, 5) and (7, 14). Its head, 2 by 3 pixels inside,
   is ironed flat, and leaves a plain bar. README.md said that such a shape stays closed, and now
   gives this limit.
2. **Should the grid's edge count as a wall that the pen keeps to?** On 16 by 16, draw through
   (0, 8), (2, 8), (2, 1), (7, 1), (8, 0), (9, 1) and (14, 1). The pen moves the line off the top
   edge, so a Fill at (0, 0) paints 235 pixels. As drawn, it paints 22.
3. **Are the corners of a roof or a hexagon deliberate?** On 32 by 32, draw a house through (4, 28),
   (4, 12), (16, 5), (28, 12), (28, 28) and (4, 28). Its peak and eaves turn by 60°, and it comes
   out as a dome. A hexagon of that size has no corner found at all.
4. **Should a small arrowhead keep its tip?** Draw through (12, 12), (2, 2), (4, 2), (2, 2) and
   (2, 4). The tip at (2, 2) is removed, since the barbs are only two steps long.
5. **May the pen make a doubled corner where the hand drew none?** Draw through (14, 12), (10, 5)
   and (3, 15). It adds (10, 6), just under the tip and beside (11, 6). That happened to 47 of 8,000
   lines of one or two straight sides.
6. **Should a twin go on touching the line ends that it met?** On 16 by 16, pencil (9, 0) to (9, 1).
   With Mirror on, draw through (0, 3), (5, 3), (6, 2), (7, 3) and (13, 3). The twin touched that
   stem, and comes away from it. Your own line would have held on.
7. **Should a click on the Mirror switch drop a line that's being drawn by the keys?** Press Space
   on the grid, press Right three times, and click the switch. The line and any twin are kept,
   though the ticket says that switching drops the line. A click on a tool keeps it too.

I also saw these limits, which README.md already gives, and which could still cost someone work: a
shape one pixel wide can open, low battlements are smoothed, soft pixels stay when their line is
cleared, and the sprite from before New is gone after a reload.

## 2027-01-09, a second look, at commit 9b817ff

Places and lines are given as above. Each case was seen on the built page in headless Chromium. The
color picker is the browser's own, and its color was moved with the arrow keys.

### What I tried

- **The color picker,** closed by Enter, by Escape and by a click elsewhere, once and again. Also
  the same color twice, and the limit of 35.
- **The pen,** through a program of my own, with about 50,000 strokes: ruled lines, boxes from every
  start, shaky arcs, circles of up to three laps, triangles and squares, over other art and along
  the grid's edge. None panicked, and every ruled box stayed as drawn.
- **Shade and Soften** on tiny shapes, long bars, thick lines and a shape of 62 by 62.
- **The page:** shortcuts behind each dialog, Caps Lock, a second finger, a dropped folder, 205
  steps and then Undo and Redo to each end, a reload just after a line, blocked storage (it warns),
  and five window sizes from 320 by 568 up. All were right.

### Bugs

1. **After the color picker has been closed once by a click elsewhere, later picks are lost.**
   - On the first screen, choose #21634a, press "Edit color", pick #48d59f, and click an empty part
     of the top bar to close the picker. That works. Now choose #8f1f40, press "Edit color", pick
     #ff3874, and close it in the same way.
   - The swatch should be #ff3874. README.md says that palettes can be edited, and the same steps
     worked a moment before. A bare color field in the same browser keeps its pick every time.
   - It stays #8f1f40, and nothing is said. The third and fourth picks are lost too. The same steps
     with "Add color" add a second #8f1f40 in place of #ff3874, and the pen takes that. A pick
     that's closed with Enter is kept.
2. **A line that's begun while the color picker is open is thrown away.**
   - Load the page, and start a 16 by 16 sprite. Choose #8f1f40, press "Add color" and pick #ff3874.
     Without closing the picker, draw through (2, 8) and (13, 8).
   - There should be a line of 12 pixels in #ff3874. Picking a color and then drawing with it is the
     ordinary way to use the button.
   - The picker closes and the color is added, but the grid stays blank, and nothing is said. That
     happened in 12 tries of 12, with either button, and with the pen or the pencil. A click with
     Fill at that moment does paint, but in the old color, #8f1f40.
3. **A small box with one wobble loses its corners.**
   - On a 16 by 16 grid, draw through (2, 2), (8, 2), (8, 4), (9, 5), (8, 6), (8, 8), (2, 8) and
     (2, 2). That's an exact box of 7 by 7, but for one pixel in the middle of its right side.
   - All four corners should stay. SPEC.md says that deliberate sharp corners are kept, and each is
     a sudden turn of 90°. README.md says that at least nine in ten are found from a shaky hand, and
     gives no smallest size for that.
   - The pen says "2 corners kept", removes (8, 2) and (8, 8), and leaves a letter D. It isn't the
     one miss in ten. With the tests' own shaky hand, and 250 boxes of each size, the corners found
     were 69% at 5 by 5, 82% at 6 by 6, 68% at 7 by 7 and 80% at 8 by 8, against 98% at 9 by 9. For
     diamonds 9 and 11 pixels across, they were 10% and 47%. "Keep it as drawn" gets round it.
4. **Fill stops partway along a line of one color, if the palette has that color twice.**
   - On a 16 by 16 grid, pencil (1, 1) to (7, 1) in #231a2e, and (8, 1) to (14, 1) in #4d4560. Edit
     #4d4560 to #231a2e. Choose #d1343f, and Fill at (2, 1).
   - All 14 pixels should turn red. README.md says, under "Proved", that on a line Fill "recolors
     all that's joined to it in the same color".
   - Only the first 7 do. This is small, but bug 1 puts a color in a palette twice unasked.

### For the owner to decide

1. **Should a long bar that's lit from the top have an unbroken highlight?** On 48 by 48, pencil a
   box from (1, 10) to (42, 14). Shade it in #d1343f, with Round, Bands and light from the top. The
   top row has 13 pixels of highlight toward each end, and 12 plain ones in the middle. README.md
   says that which pixel takes which shade is only tested.
2. **Should "Add color" add the color that its picker starts on?** Choose Clear, press "Add color",
   and accept the black that it shows with Enter. Nothing is added, though Orchard has no black.
