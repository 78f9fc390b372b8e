# Print Stencil Separator

A web page for a printer who turns an artist's drawing into stencils. It sorts the colored shapes onto a few sheets, finds the places where a sheet would tear or fall apart, orders the printing, and makes full-size cutting patterns with matching alignment marks. It has no server, and keeps its work in the browser.

It's written in Stet, whose pages are experimental. It has only been tried in Chromium.

    stet run --watch    # serves it at http://127.0.0.1:8080, and needs Node 22.15 or later
    stet test           # runs the tests, some of them in Chromium
    stet test --scripts # also times the built page, and slow/linework.sh does more of that
    stet prove          # proves the claims
    stet release        # writes the site to site/dist

## Using it

A first visit opens a sample, which has three weak spots to try mending. It was drawn for this page, and isn't any artist's work.

1. **Layout.** Add a photo of the drawing, and trace each shape freehand, by points, as an oval, or with one click of the wand. Give it an ink, drag it into place, and drag the list to say which lie on top. The stencils follow as you go, and a selected shape says why it can't share one with each of its neighbors.
2. **Weak spots.** A loose center can be bridged or filled in, and a fragile strip widened. Each change is shown before and after, for the artist to approve.
3. **Cutting patterns.** Print them tiled over office paper, or download them as SVG files. None is held back, but the screen names each stencil that still has weak spots, and its file counts and marks them among its notes. The base sheet has the same four diamonds as every stencil, and stays under the paper.
4. **Printing order.** This lists which ink goes through which opening, with any second coats, and acts the printing out.

Without a pointer, Tab to the paper. The arrows then move a crosshair, and Enter clicks, or begins and ends a drag. The arrows and Delete otherwise move and delete the selected shape, but never while a text field, a slider or a color well has the focus.

The page keeps one drawing, so use "Save to a file" for the others. Files are also the safe copy, since a browser that's killed can lose its last minute of changes. The photo isn't in that file. What's being typed in a field is entered when the page is reloaded or closed. A draft outline or an open line of points isn't saved at all, so the browser asks before the page is left with one. The Points tool can bring back its last line.

If the saved drawing can't be read, the sample opens with a notice, which offers the text just as it was stored. The notice stays, in every tab, until it's dismissed, and then never comes back for that text. Dismissing doesn't erase the text.

## Using fewer stencils

Shapes that were traced one after another lie on top of each other where they touch, and each then needs a later stencil. "Use fewer stencils…", beside the count on Layout, looks for a better stack.

- Two shapes that touch or overlap are **side by side** if they have the same ink. With different inks, every point that both cover has to be within the **seam** of both outlines, and what both cover has to be less than half of the smaller shape. The seam is from 0 to 5 mm, and 1 mm at first. A selected shape says which of its neighbors are side by side with it.
- A shape's switch **"Keep its place"** is off at first. The list marks such a shape with a pin, and it can still be dragged. A copy has its original's switch.
- Two shapes that touch or overlap may only swap if they're side by side and neither keeps its place, even where a third hides them. Shapes that don't touch may go in any order.
- The offer gives the count now and the count it would be, names each pair of different inks that would swap, and shows the print with the places where they meet marked. Accepting changes only the stack, is one step for Undo, and doesn't ask the artist. If the drawing changes while the offer is open, accepting does nothing, and the page says so.

The seam and the switches are saved with the drawing, can be undone, and affect no stencil by themselves. An older drawing opens with a seam of 1 mm and every switch off.

In Chromium, on drawings of 300 shapes, the answer took from 0.2 seconds for a checkerboard to 3.4 for rough outlines of 400 corners each with the widest seam. That was timed by hand. The search stops after a set amount of work, so a slower computer takes longer and gives the same answer. Measuring the seams has no such limit, so still finer outlines take longer.

A drawing's linework may be one shape with thousands of corners, next to all the others. With 24,000 corners and 299 neighbors, selecting it or having it selected adds two seconds at most to a change, and the offer answers within five. A script times that in Chromium, where each took about a second.

## Second coats

A pale ink can be brushed again through the same opening. A shape's switch **"Second coat"** is off at first, and the list marks a shape that has it on. A copy has its original's switch.

- Such a shape is inked exactly twice, and every other shape exactly once. Its first coat goes on with the rest of its stencil, and its second in an extra step of the printing order.
- A second coat comes as late as it can, so that the first can dry. That's just before the first stencil with a shape that lies on top of this one, or after the last stencil if there's none.
- Second coats from one stencil that come at the same point share a step. Extra steps at the same point go in the order of their stencils.
- An extra step gives its stencil's number, says that it's a second coat, and lists only the inks and openings that get one, numbered as on the pattern. It's printed with the list, acted out by "Watch it print", and can be clicked like any other.
- Before its inks, an extra step names what to **cover**, as in "Cover 1 (Cloud)". That's each opening of its stencil that it doesn't brush, and that's within the brush margin of one that it does, in the order of their numbers. A gap of exactly the margin counts.

The switch never changes what's cut, or the counts that "Use fewer stencils…" offers, and the artist isn't asked. It's saved with the drawing, and can be undone. An older drawing opens with it off.

## The rules, and how each is checked

The proofs are about what the page works out. What it then shows on the screen, prints or writes in an SVG file is only tested. A proof says nothing about work that stops with an internal error, and those about buttons and dialogs trust Stet's experimental model of a page.

**Every shape is on exactly one stencil.** It's proved that each shape is on one pattern, once and unchanged, and that the patterns have no other shapes. A test reads each of the sample's outlines back from the screen, the printed pages and the SVG files.

**Openings are far enough apart.** It's proved that two shapes on one stencil never overlap, that they're farther apart than the fragile-strip width, and that they're farther apart than the brush margin if their inks differ. Finding narrow strips within a single shape is only tested.

**The order respects which lies on top.** It's proved that if two shapes touch or overlap, even with one wholly inside the other, the lower one's stencil comes first. Every coat of the lower shape also comes before every coat of the upper one.

Those two rules are checked each time that the shapes are sorted. The check is proved, and if the search's answer failed it, each shape would get its own stencil.

**A second coat is one more brushing, and no more cutting.** These are proved:

- A shape is in exactly two steps if its switch is on, and otherwise in exactly one, always with its own stencil.
- The stencils get their first coats in order, each in one step. A stencil's second coats come later, and share a step if they come at the same point. Extra steps at one point go in the order of their stencils.
- A second coat waits until the end, or until the next stencil has a shape that was found to lie on top of it. That a shape which is only close by never hurries it is only tested, on random rectangles.
- Two drawings that differ only in these switches have the same stencils, with the same numbers, marks and openings.

It's only tested that turning a switch changes nothing else in the drawing, that a step numbers its openings as the pattern does, and that the SVG files and an offer's counts stay the same.

**The brush doesn't stray through another opening.** It's proved that in every step, each opening within the brush margin of one that's being brushed either gets the same ink in that step, or is among those to cover. That the step covers no others, and names them in order, is only tested, on random rectangles.

**No outline changes without approval.** These are proved:

- Moving, restacking, renaming and the other ordinary changes leave every outline as it was, apart from sliding it. A shape only goes when it's deleted, and only comes when it's added.
- An approval puts the proposed outline on that one shape, only if the shape still has the outline that the proposal began from, and leaves the other shapes alone.
- A proposal is only carried out once the artist's dialog has said yes to it, and a yes doesn't carry over to the next question. The page checks each time that the yes is for an outline that it asked about.
- Whenever a drawing is saved, even by Undo or Redo, each shape that it still has keeps its outline, apart from sliding, unless the artist has just approved that very change.
- The exception is opening another drawing, and undoing or redoing that, when the artist isn't asked. The drawing that's opened can only be a blank one, the sample, or one just as it was read from a file.

It's only tested that the dialog shows the proposal, with all of the change in sight, that only its Approve button says yes, that each ordinary change does what was asked, and that Undo, Redo and another tab bring back the right drawing.

**An offer saves stencils, and changes only the stack.** These are proved:

- The offered drawing has the same shapes, each just as it was, and the same title, paper and limits. It sorts onto just the number of stencils that's offered, which is fewer than before.
- Two shapes that touch or overlap keep their order, unless they were found to be side by side and neither keeps its place. So the print only changes where two such shapes overlap. Deciding which shapes are side by side, which includes measuring the seam, is only tested.
- An offer is only carried out from its own dialog, and only on the very drawing that it was made for.

The search isn't proved. Its answer is checked on every call, and if the check failed, or the new stack took no fewer, there would be no offer. It's only tested that the offer lists and marks the right pairs, that only its Accept button accepts, and that it lapses after a change that's taken back.

**A draft follows its shape.** It's proved that if the shape has only slid, its whole draft slides just as far, and that a draft never passes to another shape or outline. That the artist isn't asked until it fits on the paper is only tested.

**The wand picks the nearest ink.** It's proved that it picks from the toolbar's inks, that none of those is nearer, that the chosen one wins a tie, and that the toolbar then has just the inks that it had. Reading the patch's color, and measuring how near an ink is to it, are only tested.

**The marks match.** It's proved that all stencils and the base sheet have the same four marks, that those are more than 10 mm from the paper and from the sheet's edge, and that every shape stays on the paper. It's tested that a sheet that's turned or face down doesn't match.

**The pages make up the whole pattern.** It's proved that every point of a sheet is on some page, and that a page's row and column say where it goes. That each page prints its own part at full size is tested in Chromium, and not on a printer, so check the 50 mm scale on each.

These are only tested:

- **That the stencils are few.** The search is compared with trying every way, on seven rectangles, and on ten shapes with any relations between them. It runs at every change, so it's brief, and if its budget runs out the page says "the fewest that were found". That may be several more than are needed, most often with one ink on each stencil, or with hundreds of shapes. The tests cut it short at many points, to see that it only says "the fewest for this stack" when that's so.
- **Which shapes are side by side.** On random slanted outlines, the depth of an overlap is compared with a ruler that's tried all over it, its area with thin slices, and its marks with points along both outlines.
- **That an offer is the best.** On seven rectangles it's compared with trying every way, and the prints before and after are compared every half millimeter. The search is cut short at many points, to see that it only says "the fewest" when that's so. Otherwise it says "the best that was found", and once that's accepted, asking again may find a better one.
- **Finding weak spots.** On random slanted and curved outlines, fragile strips are compared with a plain ruler that's tried between points all along the outline, and raising the limit never hides one.
- **Warning of them.** On random drawings, each weak spot on the Layout screen is counted on the cutting screen, whichever pattern is in view, and is marked and lettered in just its own stencil's file. The lines to cut are the same with a warning as without.
- **The proposed repairs.** On those outlines, each mends its own weak spot, and only filling in adds ink. Often there's no room to widen a strip, and the page says so.
- **Keeping work.** Two tabs edit, reload and meet damaged drawings at random, and have to offer each text until it's dismissed. Each kind of field is typed in, and the page then reloaded or closed.
- **Leaving a slider its keys.** Each slider and color well on Layout is given every key that would move or delete the selected shape.
- **Tracing,** and all that the page shows. Freehand lines are tried on rows of loops whose areas are known. The wand is compared with a plain flood of the pixels, on random pictures at many sizes and crops. In Chromium, it's tried on lines of 0.2 mm that run in every direction, in scans of 13 widths.

That an outline never crosses itself is checked each time that one is made or read. That check is tested against trying every pair of edges.

## Where the brief was silent

- Lengths are kept to 0.1 mm, and the paper can be from 50 to 1200 mm each way. A sheet is 30 mm larger all round.
- A gap of exactly the limit is too small. Shapes that touch count as overlapping, and overlapping shapes never share a stencil, even in one ink.
- The stack only orders shapes that overlap. Others are printed in whatever order saves stencils.
- What two shapes both cover includes their outlines, and the places between the 0.1 mm points. A ten-millionth of a millimeter past the seam still counts as within it, so that rounding can't decide a tie. The smaller shape is the one with less area, not counting its centers.
- An offer stacks the shapes in the order that they'd be printed. It looks for the fewest stencils, and not for the fewest swaps.
- If the drawing changes while the page is still looking, it starts again. An open offer lapses at any change, even one that's then taken back. The button is off while there's a draft, as the list of shapes is.
- A second coat never goes over a shape that lies on top of it, even if the two only touch, or that shape has a second coat still to come. Both coats of the lower shape come before either coat of the upper one.
- Openings of one ink may be closer than the brush margin, and the switch can't move them apart, since it changes nothing that's cut. So if an extra step brushes only one of them, it names the other to be covered, whether or not anything has been printed there since. The picture on the printing screen doesn't show the cover.
- In the picture on the printing screen, a second coat is solid and a little darker, so that it can be seen going on.
- The seam carries over to a new drawing, as the other limits do.
- Two inks are one color only if their names and mixes both agree.
- Every notch narrows to nothing at its tip, so a narrow place is only fragile if the way round the outline from one side to the other is over four times its width, and over 4 mm. Strips are measured straight across, every 0.5 mm, so one whose way round is less than five and a quarter times its width, or 5.25 mm, may be missed. This rule hasn't been tried with a knife.
- A freehand line is closed by joining its ends. If it then crosses itself, it keeps its largest loop, since a hand overshoots. But if the other loops come to more than a twentieth of that one's area, the line is refused, whether it's for a shape or a center.
- The wand traces the part of a patch that's on the paper, and ignores flecks under 2 mm square. If the picture is too fine for the paper's grid, the patch is drawn a little bolder.
- The wand reads a picture at no more than 1400 pixels along its longer side. At its first tolerance it stops at an unbroken black line of **0.2 mm** on white, in a picture of 1400 to 10,000 pixels across that fills the usual paper, and goes through a gap of 2 mm. Where the picture's longer side is laid out at more than 420 mm, the line has to be wider in proportion. A finer or paler line may need a lower tolerance.
- The ink that the wand picks becomes the chosen one. If the one before was a mix that no shape has, it stays in the toolbar until the page is reloaded.
- Turning, resizing, flipping and tracing a center all count as altering an outline. Moving doesn't. Undoing or redoing an alteration is one too. Opening a file needs no approval, even if it's an old copy of this drawing, and nor does deleting a shape and tracing another.
- The page can't tell who presses "The artist approves".
- If a shape is moved while it has a draft, by another tab or by Undo on another screen, the draft slides with it. If it then doesn't fit on the paper, it's kept whole, and the artist can't be asked until it does. It can still be bent, and turning, resizing or flipping it nudges it back on.
- An approval does nothing if the shape has gone or has another outline, or is no longer where the artist was shown it.

## Known limits

The reviews found these, and REVIEWS.md has the inputs for each.

- If a finger is on the paper while a pen or mouse changes the screen, the paper ignores every tool until a reload.
- One touch of a resting hand throws away a pen's freehand line.
- The picture goes blank if its file is renamed or deleted and Layout is opened again. A reload brings it back.
- Removing the picture can't be undone, and loses its width and offsets, which aren't in the drawing's file either.
- After "Trace a center" and an Undo of that shape, the next new shape takes its place, and the one after is taken for a center in it.
- A bridged shape that has become two holes gets only one number on its pattern.
- A second coat comes before any shape on top that touches it, even one of the same ink, though it could wait.
- Each approval saves the earlier outline, so mending one detailed shape many times can fill the browser's storage. The page then says so.
- A repair to detailed linework can take ten seconds to work out.
- A length can't be typed as "4.50" or "4,5".

## The code

| In site/src | |
|-|-|
| geometry/ | Points, edges, rings and figures, with exact tests of distance and overlap, and the measuring of seams. The longer proofs are in its proofs/ |
| rules/ | The drawing, the sorting, offers of a better stack, weak spots and their repairs, patterns, the printing's steps, the wand, the toolbar's inks, drafts, and the artist's answer |
| state/ | What's open or couldn't be read, the tool in hand, the pointer and the crosshair, the question to the artist, and the open offer |
| views/ | The three screens, each part with its styles and page tests |

The first two have no vars or views. The page uses Stet's look, sortable, data_table, zoomable, gestures, undo, uploads, icons, dialog, toasts, tabs, menus, tooltips and shortcuts. Three parts that might have fitted are left out. extra/panes would resize the side panels, but those have to stack into one scrolling column on a phone. extra/zoomable's frame shows the patterns but not the worktable, where a drag has to trace or move a shape, so that's built on extra/gestures. extra/data_table lists the openings but not an offer's pairs, which read as sentences and have no columns.

test/ and slow/ have the scripts that time the built page.
