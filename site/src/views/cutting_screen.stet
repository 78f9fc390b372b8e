// The screen that shows each stencil's cutting pattern.
import fields
import icons { Icon }
import extra/data_table
import extra/zoomable { Zoomable }
import ../geometry/point { mm }
import ../rules/findings { findings_on }
import ../rules/pattern { Opening, Pattern, sheet_height, sheet_width }
import ../rules/pattern_paths { sheet_box, sheet_path }
import ../rules/svg_file
import ../state/screens
import ../state/studio
import ./parts { StencilCard }
import ./pattern_art { PatternArt }
import ./printout { PrintOptions }

pub view CuttingScreen() {
  sheet = screens.sheet

  <div class="cutting">
    <nav class="panel cards" aria-label="Patterns">
      for each in screens.sheets {
        <StencilCard
          sheet={each}
          aria-current={each.number == sheet.number}
          on.click={screens.show_pattern(each.number)}
        />
      }
    </nav>
    <div class="mat stage">
      <Zoomable key={sheet.number} label="The pattern" fills={true}>
        <svg
          class="pattern"
          viewBox={sheet_box(sheet.paper)}
          role="img"
          aria-label="Pattern for {sheet.name()}"
        >
          <path class="paper" d={sheet_path(sheet.paper)}/>
          <PatternArt sheet={sheet}/>
        </svg>
      </Zoomable>
    </div>
    <aside class="panel sections">
      <About sheet={sheet}/>
      if not studio.findings.is_empty() { <WeakStencils/> }
      <PrintOptions/>
      <Downloads sheet={sheet}/>
      if not sheet.is_base() { <Openings sheet={sheet}/> }
    </aside>
  </div>
}

view About(sheet: Pattern) {
  <section aria-label="This pattern">
    <hgroup>
      <h2>{sheet.name()}</h2>
      <p>
        "It takes a sheet of {mm(sheet_width(sheet.paper))} × {mm(sheet_height(sheet.paper))} mm."
      </p>
    </hgroup>
    if sheet.is_base() {
      <p>
        "Tape this to the table, and lay the paper inside the dashed line. Each stencil's four diamonds then go over the ones here."
      </p>
    }
  </section>
}

// Every pattern can be printed or downloaded from here, whichever is in view.
view WeakStencils() {
  <section aria-label="Weak stencils">
    <div class="alert warning">
      <div>
        <ul>
          for sheet in studio.patterns {
            count = findings_on(sheet, studio.findings).size
            if count > 0 {
              <li>"{sheet.name()} still has {count.with_noun("weak spot", "weak spots")}."</li>
            }
          }
        </ul>
        <button class="link" on.click={screens.show(:layout)}>"Go and mend"</button>
      </div>
    </div>
  </section>
}

data Row { number: Int, shape: Text, ink: Text, size: Text }
Row is fields.Fields

const columns: List<data_table.Column> = [
  data_table.column("number", "No.", width: 64),
  data_table.column("shape", "Shape", width: 112),
  data_table.column("ink", "Ink", width: 72),
  data_table.column("size", "Size, mm", sortable: false, width: 96),
]

fn row_for(opening: Opening) -> Row {
  (shape, bounds) = (opening.shape, opening.shape.figure.bounds())
  size = "{mm(bounds.width())} × {mm(bounds.height())}"
  Row { number: opening.number, shape: shape.name, ink: shape.ink.name, size }
}

view Openings(sheet: Pattern) {
  live rows = sheet.openings().map(opening => row_for(opening))
  live table = data_table.table(@rows, row => "{row.number}", columns, is_paged: false)

  <section>
    <h2>{sheet.shapes.size.with_noun("opening", "openings")}</h2>
    <data_table.Table table={@table} label="Openings" cards={false} class="openings"/>
  </section>
}

view Downloads(sheet: Pattern) {
  <section aria-label="Files">
    <hgroup>
      <h2>"Full-size files"</h2>
      <p>"SVG, for a wide printer or a cutting machine."</p>
    </hgroup>
    <div class="pair">
      <button on.click={download(sheet)}><Icon name={icons.download}/>"This pattern"</button>
      <button on.click={for each in screens.sheets { download(each) }}>
        <Icon name={icons.download}/>"All patterns"
      </button>
    </div>
  </section>
}

fn download(sheet: Pattern) {
  title = studio.drawing.title
  weak_spots = findings_on(sheet, studio.findings)
  contents = svg_file.contents(sheet, title, studio.patterns.size, weak_spots)
  Files.download(Files.from_bytes(svg_file.file_name(sheet, title), "image/svg+xml", contents))
}
