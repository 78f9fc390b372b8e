# Print Stencil Separator

This web page helps a printer turn an artist's drawing into a stencil print. She traces the drawing's colored shapes, and says which lie on top. The page sorts them onto a few stencils, finds where those would tear or fall apart, makes full-size cutting patterns, and gives the order to print in. It has no server, and keeps its work in the browser.

- A **stencil** is a sheet that's laid on the paper, and brushed with ink.
- An **opening** is the hole that's cut in a stencil for one shape, which the ink goes through.
- A **center** is a piece of sheet with an opening all round it, like the middle of an O. It would fall out.
- A **bridge** is a strip of sheet that's left across an opening, to hold a center in.
- A **fragile strip** is a strip of sheet so narrow that it may tear. It's a **weak spot**, and so is a loose center.
- The **brush margin** is how far ink may stray past the opening that's being brushed.
- The **stack** is the order in which the shapes lie on top of each other.

## Try it

The page is written in Stet, and needs Node 22.15 or later. Run this in the project's folder, and open http://127.0.0.1:8080.

    stet run --watch

A first visit opens the sample, "Loon at Sunrise", which was drawn for this page and isn't any artist's work. To get it back later, press the question mark at the top right, and then **Open the sample**.

1. The **Layout** screen says "4 stencils", and lists three weak spots in Loon. A and B are loose centers, and C is a strip 0.6 mm wide in its beak.
2. Press **Bridge…** under A. The page asks "Add bridges to Loon?", and shows the loon before and after. Press **The artist approves**. The two weak spots that are left are now A and B.
3. Press **Bridge…** under the new A, and **The artist approves**.
4. Press **Widen…** under the last one, and **The artist approves**. The list now says "No loose centers or fragile strips."
5. Press **Cutting patterns**. Stencil 1 "takes a sheet of 480 × 360 mm", and has "7 openings". **Print 30 pages** prints all the patterns on office paper, to be taped together. **All patterns** downloads five SVG files. Four are the stencils, and the fifth is the base sheet, which stays under the paper. Each stencil is lined up on it by four alignment marks, which are diamonds.
6. Press **Printing order**. It lists four steps. The first begins "Ochre through 1 (Sun)", which means to brush ochre through opening 1, and the last begins "Ice through 1 (Feather 1)". **Watch it print** acts them out.

For a print of your own, press **New drawing**, and then **Add a photo or scan to trace**. Trace each shape with **Freehand**, **Points**, **Oval** or one click of the **Wand**. Give it an ink, drag it into place, and drag the list of shapes to set the stack. The stencils follow as you go, and a selected shape says why it can't share one with each of its neighbors.

## What's proved, and what's only tested

A proved rule holds for every drawing, and a tested one has been tried on examples. The proofs are about what the page works out, so all that it then shows, prints or writes in a file is only tested. They say nothing about work that stops with an internal error, and those about buttons and dialogs trust Stet's experimental model of a page.

The first four rules are those of SPEC.md. The rest were settled later, and each is given once, with its feature. **A rule is only tested, unless it's called proved.**

### Every shape is on exactly one stencil

It's proved that each shape is on one pattern, once and unchanged, and that the patterns have no other shapes. A test reads the sample's outlines back from the screen, the printed pages and the SVG files.

### Different colors share a stencil only beyond the brush margin

It's proved that two shapes on one stencil never touch or overlap, that they're farther apart than the width of a fragile strip, and that they're farther apart than the brush margin if their inks differ. Those two limits are 3 mm and 15 mm at first, and a gap of exactly the limit always counts as within it. Two inks are one color only if their names and mixes both agree.

### The printing order respects which shape lies on top

It's proved that if two shapes touch or overlap, even with one wholly inside the other, every coat of the lower one comes before every coat of the upper one. Other shapes are printed in whatever order saves stencils.

This rule and the one before are checked each time that the shapes are sorted. The check is what's proved, and if the search's answer failed it, each shape would get its own stencil.

That the stencils are few is only tested, against trying every way on up to ten shapes. The search is brief, and the page only says "The fewest for this stack" when that's so. Otherwise it says "The fewest that were found", which may be several too many, most often with hundreds of shapes or with only one ink on each stencil.

### No outline changes without the artist's approval

Bridging, filling in, widening, reshaping, turning, resizing, flipping and tracing a center all alter an outline, and so does undoing or redoing one of those. Moving a shape doesn't, and nor does deleting it and tracing another. These are proved:

- The ordinary changes, such as moving, restacking and renaming, leave every outline as it was, apart from sliding it. A shape only goes when it's deleted, and only comes when it's added.
- Whenever the drawing is saved, even by Undo or Redo, each shape that it still has keeps its outline, apart from sliding, unless the artist has just approved that very change.
- An approval puts the proposed outline on that one shape, and leaves the others alone. It does nothing if the shape has gone, has another outline, or is no longer where the artist was shown it.
- Only the artist's dialog can say yes, and a yes doesn't carry over to the next question. The page checks each time that the yes is for an outline that it asked about.
- The exception is opening another drawing, even an old copy of this one, or undoing or redoing that. The artist isn't asked, and what's opened can only be blank, the sample, or just as it was read from a file.

It's only tested that the dialog shows all of the change, that only "The artist approves" says yes, that each ordinary change does what was asked, and that Undo, Redo and another tab bring back the right drawing. The page can't tell who presses the button.

### Patterns

The paper can be from 50 to 1200 mm each way, a sheet is 30 mm larger all round, and lengths are kept to 0.1 mm.

- It's proved that every shape stays on the paper, and that all stencils and the base sheet have the same four diamonds, more than 10 mm from the paper and from the sheet's edge. That a sheet doesn't match when it's turned or face down is only tested.
- It's proved that every point of a sheet is on some printed page, and that a page's row and column say where it goes. That the pages are full size is only tested, and not on a printer, so check the 50 mm scale on each.
- An opening has the same number on its pattern, in the table of openings and in the printing order.
- A stencil with weak spots can still be printed or downloaded. The cutting screen names every such stencil, and its file counts, marks and letters them among its notes, apart from the lines to cut.

### Weak spots

Finding and mending weak spots is only tested, on random slanted and curved outlines that are also measured with a plain ruler.

- Every notch narrows to nothing at its tip. So a narrow place within one shape is only fragile if the way round the outline from one side to the other is over four times its width, and over 4 mm. This rule hasn't been tried with a knife.
- Strips are measured straight across, every 0.5 mm, so one whose way round is less than five and a quarter times its width, or 5.25 mm, may be missed. Raising the limit never hides a strip.
- Each repair mends its own weak spot, and only filling in a center adds ink. Often there's no room to widen a strip, and the page then says so.

### Using fewer stencils

Shapes that were traced one after another lie on top of each other where they touch, so each needs a later stencil. **Use fewer stencils…**, on Layout, looks for a better stack and offers it.

Two shapes that touch or overlap are **side by side** if they have the same ink. With different inks, every point that both cover has to be within the **seam** of both outlines, and what both cover has to be less than half the area of the smaller shape, not counting its centers. The seam is from 0 to 5 mm, and 1 mm at first. Points on the outlines count, as do those between the 0.1 mm steps, and a ten-millionth of a millimeter past the seam is still within it. A selected shape says which of its neighbors are side by side with it.

These are proved, because the search's answer is checked every time, and there's no offer if the check fails:

- An offer changes only the stack, and takes just the number of stencils that it says, which is fewer than before.
- Two shapes that touch or overlap keep their order, even where a third hides them, unless they were found to be side by side and neither has **Keep its place** on. So the print only changes where two such shapes overlap.

It's also proved that an offer is only carried out from its own dialog, and on the very drawing that it was made for. The rest is only tested:

- Which shapes are side by side is compared with a plain ruler, on random outlines.
- The offer gives both counts, names each pair of different inks that would swap, and marks where they meet on the print. It stacks the shapes in the order that they'd be printed.
- It looks for the fewest stencils, and not the fewest swaps. On seven rectangles, it's compared with trying every way. It only says "the fewest" when that's so, and otherwise says "the best that was found", in which case accepting and asking again may find a better one.
- The search stops after a set amount of work, so a slower computer takes longer and gives the same answer. It starts again if the drawing changes meanwhile.
- Only **Accept** accepts, which is one step for Undo. An open offer lapses at any change to the drawing, even one that's taken back, and the page then says so.

### Second coats

A shape with **Second coat** on is brushed again through the same opening, in an extra step of the printing order. These are proved:

- Such a shape is inked exactly twice, and any other exactly once, always through its own stencil. The stencils get their first coats in order, each in one step.
- A second coat comes as late as it can, so that the first can dry. That's just before the first stencil with a shape that was found to lie on top of it, or else at the end.
- Second coats from one stencil share a step if they come at the same point. Extra steps at one point go in the order of their stencils.
- In every step, each opening within the brush margin of one that's brushed either gets the same ink in that step, or is among those to **cover**. That's needed because openings of one ink may be closer than the margin.
- Two drawings that differ only in these switches have the same stencils, with the same numbers, diamonds and openings.

The rest is only tested, and the order and the covering on random rectangles:

- A shape that's close by, but doesn't touch, never hurries a second coat.
- An extra step gives its stencil's number, says that it's a second coat, and lists only the inks and openings that get one. Before those it names just the openings that have to be covered, in the order of their numbers, as in "Cover 1 (Cloud)". It names them whether or not anything has been printed there since.
- An extra step is printed, clicked and acted out like any other. The picture shows a second coat solid and a little darker, and doesn't show the cover.

### Tracing

An outline never crosses itself, which is checked each time that one is made or read. That check is tested against trying every pair of edges.

- A freehand line is closed by joining its ends. If it then crosses itself, it keeps its largest loop, since a hand overshoots. But if the other loops come to more than a twentieth of that one's area, the line is refused, whether it's for a shape or a center.
- The Points tool can bring back its last line.
- The wand traces the part of a patch of color that's on the paper, and ignores flecks under 2 mm square. If the picture is too fine for steps of 0.1 mm, the patch is drawn a little bolder. It's compared with a plain flood of the pixels, on random pictures.
- The wand reads a picture at no more than 1400 pixels along its longer side. At its first tolerance it stops at an unbroken black line of 0.2 mm on white, and goes through a gap of 2 mm. That's for a picture of 1400 to 10,000 pixels across that fills the usual paper of 420 × 300 mm. If it's laid out larger, the line has to be wider in proportion, and a finer or paler line may need a lower tolerance.
- It's proved that the wand picks the nearest of the toolbar's inks, that the chosen one wins a tie, and that the toolbar keeps just the inks that it had. Reading the patch's color, and measuring how near an ink is to it, are only tested.
- The wand's pick becomes the chosen ink. A mixed ink that no shape has leaves the toolbar when another is clicked, but if the wand passed it over, it stays until a reload.

### Drafts

**Reshape or turn** works on a draft of a shape's outline, until the artist approves it. The list of shapes and "Use fewer stencils…" are off meanwhile.

It's proved that if the shape slides, as it can by Undo on another screen or in another tab, its whole draft slides just as far, and that a draft never passes to another shape or outline. It's only tested that the artist can't be asked while the draft is off the paper. It can still be bent there, and turning, resizing or flipping it nudges it back on.

### Switches, keys and saved work

- A shape's two switches, "Keep its place" and "Second coat", are off at first, and a copy has its original's. The list marks them with a pin and a brush, and a pinned shape can still be dragged.
- The switches and the seam are saved with the drawing, and can be undone. By themselves, the seam and a pin change no stencil. A drawing from before them opens with the switches off and a seam of 1 mm. The paper and the limits, including the seam, carry over to a new drawing.
- Without a pointer, Tab to the paper. The arrows then move a crosshair, and Enter clicks, or begins and ends a drag. Otherwise the arrows move the selected shape and Delete deletes it, but never while a text field, a slider or a color well has the focus.
- The page keeps one drawing, so use **Save to a file** for the others. A file is also the safe copy, since a browser that's killed can lose its last minute of changes. The photo isn't in the file.
- What's being typed in a field is entered when the page is reloaded or closed. A draft or an open line of points isn't saved, so the browser asks before the page is left with one.
- If the saved drawing can't be read, the sample opens with a notice, which offers the text just as it was stored. The notice stays in every tab until it's dismissed, and then never comes back for that text. Dismissing doesn't erase the text.

### Speed

A drawing's black lines may be one shape with thousands of corners, next to all the others. With 24,000 corners and 299 neighbors, having that shape selected adds two seconds at most to a change, and an offer comes within five. A script times that. On other drawings of 300 shapes, timed by hand, an offer took from 0.2 seconds to 3.4, which was for rough outlines of 400 corners each and the widest seam. Finer outlines take longer.

## Known limits

- The page has only been tried in Chromium, and touch and the pen only by emulation. Stet's pages are experimental.
- If a finger is resting on the paper while a pen or mouse changes the screen, the paper then ignores every tool until a reload, which loses the steps for Undo.
- One touch of a resting hand is taken for a pinch, and throws away the freehand line that a pen is drawing.
- If the photo's file is renamed or deleted after it's added, the photo is blank the next time that Layout is opened. A reload brings it back.
- "Remove the picture" doesn't ask and can't be undone. It loses the width and offsets that were typed, which aren't in the drawing's file either, so the photo has to be lined up again.
- If you press "Trace a center" and then undo the tracing of that shape, the next new shape takes its place. The one after is then taken for a center in it, and is thrown away unless it lies inside.
- Bridges can split a shape into several holes, as they do the sample's loon, and only one hole gets the number. The screen and the printed pages tint them all, but the SVG file doesn't, so one could be left unbrushed.
- A second coat comes before any shape on top that touches it. If that shape has the same ink, the coat could have waited longer.
- Each approval saves the earlier outline, so mending one detailed shape many times can fill the browser's storage. An oval with 371 centers did so at the 33rd. The page says so, and later changes are lost at a reload unless they're saved to a file.
- A repair to a shape with thousands of corners can take ten seconds to work out.
- A length with two decimals or a comma, such as "4.50" or "4,5", is refused. Type "4.5".

## The code

    stet test            # runs the tests, some of them in Chromium
    stet test --scripts  # also times the built page, and slow/linework.sh does more of that
    stet prove           # proves the claims
    stet release         # writes the site to site/dist

The timing needs `chromium` on the PATH, or its path in CHROME_PATH.

| In site/src | What it has |
|-|-|
| geometry/ | Points, edges, rings and figures, exact tests of distance and overlap, and the measuring of seams |
| rules/ | The drawing, the sorting and its two searches, offers, weak spots and their repairs, patterns, the printing's steps, the wand, drafts, and the artist's answer |
| state/ | What's open or couldn't be read, the tool in hand, the pointer and the crosshair, the question to the artist, and the open offer |
| views/ | The three screens, each part with its styles and page tests |

The first two have no vars or views, and each keeps its longer proofs in its own proofs/ folder. The tests share figures and drawings from helpers.tests, actions on the page from steps.tests, and a plain model made of rectangles from rules/cards.tests.

The page uses Stet's look, sortable, data_table, zoomable, gestures, undo, uploads, icons, dialog, toasts, tabs, menus, tooltips and shortcuts. Three parts that might have fitted are left out. extra/panes would resize the side panels, but those have to stack into one scrolling column on a phone. extra/zoomable's frame shows the patterns but not the worktable, where a drag has to trace or move a shape, so that's built on extra/gestures. extra/data_table lists the openings but not an offer's pairs, which read as sentences and have no columns.
