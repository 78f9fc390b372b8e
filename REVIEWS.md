# Reviews

## 2027-01-09, at 26d89c2

I drove the built page in Chromium, with mouse and key events. Places are in millimeters, and the paper and limits are the usual ones.

These showed nothing wrong:

- 150 random drawings of rectangles, with 462 extra steps, against a separate model of the gaps, the order and the second coats. On 90 more, each of the 28 offers kept the seam and the pins, gave the count and pairs that it showed, and was undone exactly.
- The "Second coat" switch through Undo, an approval, a replaced drawing and a second tab. Half-typed fields, and keys pressed in dialogs.
- Files that are older, cut short, or have a repeated id or a shape off the paper. Syllabics, markup and control characters in the SVG files.
- "All patterns" with 30 stencils, the page count of printed patterns, a printed list of 120 steps, and 300 rectangles that all have second coats.
- The wand on spotted and grainy pictures, and a few repairs on what it traced. The slowest, a bridge, took 10 seconds.

I didn't try touch, a real printer or another browser.

### Bugs

**1. An arrow key on a slider moves the selected shape, and not the slider.**

- Input: on blank paper, add a picture with a red square from (50, 50) to (150, 150). Click the square with the wand, which traces and selects it. Click the "Wand's tolerance" slider, and press the right arrow five times.
- Right answer: the tolerance goes up by 5, as it does when no shape is selected, and the shape stays where it was traced. The slider has the focus, and the printer hasn't asked to move anything.
- What it did: the tolerance stayed at 82, and the shape moved to (55, 50). There was no message, and it was still there after a reload, so it would be cut 5 mm out of place. The wand selects each shape that it traces, so this is the usual state when the tolerance is adjusted. The picture's "Showing" slider does the same. So does the "Color" well in "Mix an ink", where Delete also deletes the shape.

**2. While a drawing's linework is selected, each change freezes the page for 10 to 30 seconds.**

- Input: a picture of 1400 × 1000 pixels shows 16 × 11 colored scales, 24 mm across, between wavy black lines about 1.5 mm wide. Trace each scale with the wand, and then the lines, which become one shape of about 16,000 corners. With that selected, rename it, turn on "Second coat", enter a title, or fill in a center.
- Or, without a picture: 299 red spots are 19 mm apart, in rows of 20. Each has 80 corners, which are 8.5 and 8.8 mm from its middle by turns. On top lies a black rectangle from (18, 5) to (402, 294), with each spot's outline as a center.
- Right answer: a second or two. A name, a title and a switch change no outline, and with the lines not selected, filling in a center takes 1.8 seconds. The ticket for "Use fewer stencils…" also asked for an answer within five seconds on 300 shapes.
- What it did: with the scales, each of those changes took 10 to 13 seconds, as did selecting the lines or coming back to Layout. At that rate, filling in their 176 centers is half an hour of waiting. With the spots, selecting the rectangle took 28 seconds, and its switch 32. "Use fewer stencils…" took 11 seconds on the scales and 32 on the spots. README.md warns that the offer is slower on outlines finer than 400 corners each, but not that ordinary edits are.

### For the owner to decide

1. **Should an extra step name the openings to cover?** Cloud is ice, from (100, 100) to (140, 120). Mist is ice, from (144, 100) to (184, 120), with a second coat. Raven is black, from (125, 102) to (139, 118), on top of Cloud. The last step lays stencil 1 down again, and says only "Ice through 2 (Mist)". Raven then shows through Cloud's opening, 5 mm from Mist, and the brush margin is 15. So ice can land on top of Raven, in every print. The help says to cover such openings, but neither the step nor the printed list does.
2. **Should a shape of the same ink hold back a second coat?** A is ice, from (100, 100) to (140, 120), with a second coat. B is ice too, and only touches it, from (140, 100) to (184, 120). A red square lies on B alone. A's second coat comes straight after its first, though it could wait for two more stencils and the print would look the same. README.md gives this rule.
3. **Is it all right that mending one detailed shape can fill the browser's storage?** I traced a black oval with 371 white spots, and filled them in one at a time. Each approval added about 160 KB to the saved drawing, and the 33rd couldn't be saved. The page said so, and asked before the reload, which then lost every change since the 32nd.

The limit on finding short fragile strips is as README.md says: a tongue of sheet 2 mm wide and 3 mm long isn't reported. The owner has already accepted that.
