# Reviews

## 2027-01-09, at 26d89c2

I drove the built page in Chromium, with mouse and key events. Places are in millimeters, and the paper and limits are the usual ones.

These showed nothing wrong:

- 150 random drawings of rectangles, with 462 extra steps, against a separate model of the gaps, the order and the second coats. On 90 more, each of the 28 offers kept the seam and the pins, gave the count and pairs that it showed, and was undone exactly.
- The "Second coat" switch through Undo, an approval, a replaced drawing and a second tab. Half-typed fields, and keys pressed in dialogs.
- Files that are older, cut short, or have a repeated id or a shape off the paper. Syllabics, markup and control characters in the SVG files.
- "All patterns" with 30 stencils, the page count of printed patterns, a printed list of 120 steps, and 300 rectangles that all have second coats.
- The wand on spotted and grainy pictures, and a few repairs on what it traced. The slowest, a bridge, took 10 seconds.

I didn't try touch, a real printer or another browser.

### Bugs

**1. An arrow key on a slider moves the selected shape, and not the slider.**

- Input: on blank paper, add a picture with a red square from (50, 50) to (150, 150). Click the square with the wand, which traces and selects it. Click the "Wand's tolerance" slider, and press the right arrow five times.
- Right answer: the tolerance goes up by 5, as it does when no shape is selected, and the shape stays where it was traced. The slider has the focus, and the printer hasn't asked to move anything.
- What it did: the tolerance stayed at 82, and the shape moved to (55, 50). There was no message, and it was still there after a reload, so it would be cut 5 mm out of place. The wand selects each shape that it traces, so this is the usual state when the tolerance is adjusted. The picture's "Showing" slider does the same. So does the "Color" well in "Mix an ink", where Delete also deletes the shape.

**2. While a drawing's linework is selected, each change freezes the page for 10 to 30 seconds.**

- Input: a picture of 1400 × 1000 pixels shows 16 × 11 colored scales, 24 mm across, between wavy black lines about 1.5 mm wide. Trace each scale with the wand, and then the lines, which become one shape of about 16,000 corners. With that selected, rename it, turn on "Second coat", enter a title, or fill in a center.
- Or, without a picture: 299 red spots are 19 mm apart, in rows of 20. Each has 80 corners, which are 8.5 and 8.8 mm from its middle by turns. On top lies a black rectangle from (18, 5) to (402, 294), with each spot's outline as a center.
- Right answer: a second or two. A name, a title and a switch change no outline, and with the lines not selected, filling in a center takes 1.8 seconds. The ticket for "Use fewer stencils…" also asked for an answer within five seconds on 300 shapes.
- What it did: with the scales, each of those changes took 10 to 13 seconds, as did selecting the lines or coming back to Layout. At that rate, filling in their 176 centers is half an hour of waiting. With the spots, selecting the rectangle took 28 seconds, and its switch 32. "Use fewer stencils…" took 11 seconds on the scales and 32 on the spots. README.md warns that the offer is slower on outlines finer than 400 corners each, but not that ordinary edits are.

### For the owner to decide

1. **Should an extra step name the openings to cover?** Cloud is ice, from (100, 100) to (140, 120). Mist is ice, from (144, 100) to (184, 120), with a second coat. Raven is black, from (125, 102) to (139, 118), on top of Cloud. The last step lays stencil 1 down again, and says only "Ice through 2 (Mist)". Raven then shows through Cloud's opening, 5 mm from Mist, and the brush margin is 15. So ice can land on top of Raven, in every print. The help says to cover such openings, but neither the step nor the printed list does.
2. **Should a shape of the same ink hold back a second coat?** A is ice, from (100, 100) to (140, 120), with a second coat. B is ice too, and only touches it, from (140, 100) to (184, 120). A red square lies on B alone. A's second coat comes straight after its first, though it could wait for two more stencils and the print would look the same. README.md gives this rule.
3. **Is it all right that mending one detailed shape can fill the browser's storage?** I traced a black oval with 371 white spots, and filled them in one at a time. Each approval added about 160 KB to the saved drawing, and the 33rd couldn't be saved. The page said so, and asked before the reload, which then lost every change since the 32nd.

The limit on finding short fragile strips is as README.md says: a tongue of sheet 2 mm wide and 3 mm long isn't reported. The owner has already accepted that.

## 2027-01-09, second review, at c7df852

The code hasn't changed since the review above, so its two bugs are still open. I drove the built page in Chromium, with no GPU, and looked at touch, the pen, the picture and the fields. Touch and the pen were emulated.

These showed nothing wrong:

- 60 random drawings of slanted outlines, with centers, shapes inside those, and random limits. I read their SVG files back, and checked each outline, and the gaps and order of 9,073 pairs, against a separate model.
- About 5,000 random clicks, drags and keys. Nothing panicked, and an outline only changed at one of the 52 approvals.
- Tapping, tracing, bending, pinching and dragging the list by touch. Keys and a second mouse button in the middle of a drag, and lines that run off the paper.
- Odd text in a length's field. "4.50" and "4,5" are refused, though with a message.
- A photo that's turned by its EXIF tag, and pictures of 1 × 1 and 5000 × 2 pixels. A drawing's file of 23 MB, and a second tab's edit while the first couldn't save.
- Bridging and widening traced linework, with fragile strips of up to 10 mm. The slowest took 6 seconds.

I didn't try a real touch screen, a real printer or another browser.

### Bugs

**1. The wand leaks through a fine, unbroken line in a large scan or photo.**

- Input: on blank paper, add a white PNG of 4961 × 3544 pixels, which is the paper at 300 dpi. It shows a closed black oval from (120, 100) to (280, 200), in a line 0.2 mm wide, as a fine pen draws. Click its middle with the wand.
- Right answer: the oval, 160 × 100 mm. The line is over two pixels wide all round, and is whole on the screen. The wand does trace it once the same picture has been shrunk smoothly to 1400 pixels.
- What it did: it traced the whole paper, with four pieces of the line as loose centers. So it did at 2480, 4032 and 9921 pixels wide. At 4961, a tolerance of 20 still leaked and the lowest, 4, didn't. At 9921, even 4 leaked. A line of 0.3 mm held.

**2. If a finger is on the paper when the screen changes, the paper ignores every tool until a reload.**

- Input: on a touch screen, rest a finger or the side of a hand on Layout's paper. Tap "Cutting patterns" with a pen, or click it with the mouse. Lift the hand, go back to Layout, and drag a shape or trace one.
- Right answer: the shape moves or is traced, as it does if the hand is lifted first. Nothing is touching the screen any more.
- What it did: a drag by mouse or finger moved nothing, the Oval tool drew nothing with the pen, and the Points tool took no clicks. There was no message. Escape and changing screens again didn't help. A reload did, but that loses the steps for Undo.

**3. The wand passes over an ink that has just been mixed, and the ink is then lost.**

- Input: on blank paper, add a picture with a square of #8030a0. Take the wand, and leave "Pick the nearest ink" on, as it is at first. In the toolbar, mix an ink "Purple" of #8030a0, and click the square.
- Right answer: the shape is Purple. That ink is in the toolbar, is the chosen one, and matches exactly. The wand does pick it if some other shape already has it.
- What it did: the shape was "Blue 1", in Blue, and Purple went from the toolbar. Undo didn't bring it back, so it has to be mixed again.

**4. The picture goes blank if its file is moved after it's added.**

- Input: add a picture, and then rename or delete its file. Go to "Cutting patterns", and back to Layout.
- Right answer: the picture still shows, since the page has kept its own copy.
- What it did: the paper showed only the browser's icon for a broken image, with no message. A reload brought the picture back.

**5. "Trace a center" passes from a shape that was undone to the next one that's traced.**

- Input: on blank paper, draw an oval, click "Trace a center", and Undo. The oval goes, and so does the hint "A center in Black 1". Draw an oval from (150, 50) to (250, 150), and another from (300, 50) to (400, 150).
- Right answer: two new shapes, since no center was asked for in either.
- What it did: the first was added, and the hint came back. The second was thrown away, with "A center has to lie wholly within the ink of Black 1."

### For the owner to decide

1. **Should a resting hand cancel a pen's line?** In the middle of a freehand line with a pen, one brief touch elsewhere on the paper throws the whole line away, with no message. The page takes it for a pinch.
2. **Should each piece of a bridged shape have its number?** A red ring round (100, 100), with radii of 45 and 60, becomes two separate holes once it's bridged. Only one gets a "1" on the pattern, and the step says "Red through 1 (Ring)". The screen and the printed pages tint both, but the SVG file doesn't, so half of the ring could be left unbrushed.
3. **Should the picture's place be kept?** "Remove the picture" doesn't ask and can't be undone. When a picture is added again, the width and offsets that were typed are gone, and they aren't in the drawing's file either. So the picture has to be lined up with its traced shapes afresh.
