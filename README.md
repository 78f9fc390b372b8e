# Print Stencil Separator

A web page for a printer who turns an artist's drawing into stencils. It sorts the colored shapes onto a few sheets, finds the places where a sheet would tear or fall apart, orders the printing, and makes full-size cutting patterns with matching alignment marks. It has no server, and keeps its work in the browser.

It's written in Stet, whose pages are experimental. It has only been tried in Chromium.

    stet run --watch    # serves it at http://127.0.0.1:8080, and needs Node 22.15 or later
    stet test           # runs the tests, some of them in Chromium
    stet prove          # proves the claims
    stet release        # writes the site to site/dist

## Using it

A first visit opens a sample, which has three weak spots to try mending. It was drawn for this page, and isn't any artist's work.

1. **Layout.** Add a photo of the drawing, and trace each shape freehand, by points, as an oval, or with one click of the wand. Give it an ink, drag it into place, and drag the list to say which lie on top. The stencils follow as you go, and a selected shape says why it can't share one with each of its neighbors.
2. **Weak spots.** A loose center can be bridged or filled in, and a fragile strip widened. Each change is shown before and after, for the artist to approve.
3. **Cutting patterns.** Print them tiled over office paper, or download them as SVG files. The base sheet has the same four diamonds as every stencil, and stays under the paper.
4. **Printing order.** This lists which ink goes through which opening, and acts the printing out.

The page keeps one drawing, so use "Save to a file" for the others. The photo isn't in that file.

## The rules, and how each is checked

**Every shape is on exactly one stencil.** It's proved that the sorting puts each shape on one stencil, once, and that each pattern holds just its stencil's shapes, unchanged. Drawing the patterns on the screen, on paper and in files is only tested.

**Openings are far enough apart.** It's proved that, on one stencil, every point of a shape's outline is farther than the fragile-strip width from every point of another's, and farther than the brush margin if their inks differ. Noticing that one shape lies wholly inside another is only tested.

**The order respects which lies on top.** It's proved that when two shapes are found to overlap, the lower one's stencil comes first, and that outlines which cross or touch are always found. Again, finding a shape that's wholly inside another is only tested.

**No outline changes without approval.** It's proved that moving, restacking, renaming and the other ordinary changes leave every outline as it was, apart from sliding it, and that an approval sets the proposed outline on that one shape. It's also proved that the page only ever applies the proposal that its question to the artist returned. That the dialog shows that proposal, and returns it only for the Approve button, is tested. Undo, Redo and opening a file bring back a whole drawing, with the outlines that it had, and don't ask.

**The marks match.** It's proved that all stencils have the same marks, that those are more than 10 mm from the paper and from the sheet's edge, and that every shape stays on the paper. It's tested that a sheet that's turned or face down doesn't match.

These are only tested:

- **That the stencils are few.** A search proposes an arrangement, and a proved check accepts it or else gives each shape its own stencil. On drawings of seven rectangles, the search is compared with trying every way. It has a budget, and if that runs out the page says "the fewest that were found".
- **Finding weak spots, and the proposed repairs.**
- **Tracing,** and all that the page shows. That an outline never crosses itself is checked each time that one is made or read.
- **Full size.** Printed pages are measured in Chromium, and not on a printer. Check the 50 mm scale on each.

## Where the brief was silent

- Lengths are kept to 0.1 mm, and the paper can be from 50 to 1200 mm each way. A sheet is 30 mm larger all round.
- A gap of exactly the limit is too small. Shapes that touch count as overlapping, and overlapping shapes never share a stencil, even in one ink.
- The stack only orders shapes that overlap. Others are printed in whatever order saves stencils.
- Two inks are one color only if their names and mixes both agree.
- Every notch narrows to nothing at its tip, so a narrow place is only fragile if the way round the outline from one side to the other is over four times the limit.
- Turning, resizing, flipping and tracing a center all count as altering an outline. Moving doesn't.
- The page can't tell who presses "The artist approves".
- A pattern that still has weak spots can be printed. They're marked on the screen and on printed pages, but not in the SVG files.

## The code

| In site/src | |
|-|-|
| geometry/ | Points, edges, rings and figures, with exact tests of distance |
| rules/ | The drawing, the sorting, weak spots and their repairs, patterns, and the wand |
| state/ | What's open, the tool in hand, and the question to the artist |
| views/ | The three screens, each part with its styles and page tests |

The first two have no vars or views. The page uses Stet's look, sortable, data_table, zoomable, gestures, undo, uploads, icons, dialog, toasts, tabs, menus, tooltips and shortcuts. Two parts that might have fitted are left out. extra/panes would resize the side panels, but those have to stack into one scrolling column on a phone. extra/zoomable's frame shows the patterns but not the worktable, where a drag has to trace or move a shape, so that's built on extra/gestures.
