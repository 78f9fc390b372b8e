// The pages that the browser prints in place of the screen. Their sizes are in real millimeters.
import icons { Icon }
import ../geometry/point { mm }
import ../rules/pattern { Pattern }
import ../rules/tiles { PageSize, Tile, overlap, tiles_for }
import ../state/screens
import ../state/studio
import ./pattern_art { PatternArt }

var page_size = PageSize.small
var prints_all = true

live sheets: List<Pattern> = if @prints_all { screens.sheets } else { [screens.sheet] }
live page_tiles = tiles_for(studio.drawing.paper, @page_size)

pub view PrintOptions() {
  <section aria-label="Full-size pages">
    <hgroup>
      <h2>"Full-size pages"</h2>
      <p>"Print at 100%, on the paper that's chosen here, and tape the pages together."</p>
    </hgroup>
    <select aria-label="Printer paper" value={edit @page_size}>
      for size in PageSize.all { <option value={size.name}>{size.label}</option> }
    </select>
    <label>
      <input type="checkbox" checked={edit @prints_all}/>"Every stencil, and the base sheet"
    </label>
    <button class="primary" on.click={Window.print()}>
      <Icon name={icons.printer}/>
      "Print {(@sheets.size * @page_tiles.size).with_noun("page", "pages")}"
    </button>
  </section>
}

pub view Printout() {
  <div class="printout light">
    <svg class="masters" aria-hidden="true">
      <defs>
        for sheet in @sheets {
          <g id="master-{sheet.number}"><PatternArt sheet={sheet}/></g>
        }
      </defs>
    </svg>
    for sheet in @sheets {
      for i, tile in @page_tiles key i { <TilePage sheet={sheet} tile={tile}/> }
    }
  </div>
}

view TilePage(sheet: Pattern, tile: Tile) {
  (width, height) = (@page_size.width + 2 * overlap, @page_size.height + 2 * overlap)

  <section class="tile" style.width="{F64(width) / 10.0}mm">
    <header>
      <strong>"{sheet.name()}, row {tile.row}, column {tile.column}"</strong>
      <span>"Trim on the dotted lines, and match the crosses."</span>
      <span class="scale">"50 mm"</span>
    </header>
    <svg
      style.width="{F64(width) / 10.0}mm"
      style.height="{F64(height) / 10.0}mm"
      viewBox="{mm(tile.left - overlap)} {mm(tile.top - overlap)} {mm(width)} {mm(height)}"
    >
      <use href="#master-{sheet.number}"/>
      <rect
        class="joins"
        x={mm(tile.left)}
        y={mm(tile.top)}
        width={mm(@page_size.width)}
        height={mm(@page_size.height)}
      />
      <path class="crosses" d={crosses(tile, @page_size)}/>
    </svg>
  </section>
}

// There's a slanted cross at each corner, and halfway along each join.
fn crosses(tile: Tile, page: PageSize) -> Text {
  var drawn = ""
  for (across, down) in [(0, 0), (1, 0), (2, 0), (0, 1), (2, 1), (0, 2), (1, 2), (2, 2)] {
    (x, y) = (tile.left + page.width * across / 2, tile.top + page.height * down / 2)
    drawn.add("M{mm(x)} {mm(y)}m-3 -3l6 6m0 -6l-6 6")
  }

  drawn
}
