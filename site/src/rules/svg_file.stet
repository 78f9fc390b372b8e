// Writes a pattern as an SVG file whose units are real millimeters. The lines to cut are in one
// group and the notes in another, so that a cutting machine can be given just the first.
import markup
import ../geometry/path
import ../geometry/point { mm }
import ./findings { Finding }
import ./lettering { Label, labels_for, letter_for, ruler_path, warning_for }
import ./pattern { Pattern, sheet_height, sheet_width }
import ./pattern_paths { marks_path, paper_path, sheet_box, sheet_path }

const caution = "#d81b7a"

pub fn file_name(sheet: Pattern, title: Str) -> Text {
  if title.is_empty() { "{sheet.name()}.svg" } else { "{title} - {sheet.name()}.svg" }
}

pub fn contents(sheet: Pattern, title: Str, stencil_count: Int, weak_spots: [Finding]) -> Text {
  var openings = List<Html>(), notes = List<Html>()
  for shape in sheet.shapes {
    openings.push("""
      <path d="{path.of_figure(shape.figure)}"><desc>{shape.name}, {shape.ink.name}</desc></path>
      """)
  }

  for label in labels_for(sheet, title, stencil_count) {
    notes.push("""
      <text x="{label.x}" y="{label.y}" font-size="{label.size}">{label.text}</text>
      """)
  }

  if not weak_spots.is_empty() { notes.push(in_bold(warning_for(sheet, weak_spots.size))) }
  for finding in weak_spots {
    notes.extend([mark(finding), in_bold(letter_for(finding, 5.0))])
  }

  paper = sheet.paper
  file: Html = """
    <svg xmlns="http://www.w3.org/2000/svg" width="{mm(sheet_width(paper))}mm" height="{mm(sheet_height(paper))}mm" viewBox="{sheet_box(paper)}">
    <g id="cut" fill="none" stroke="black" stroke-width="0.2">
    <path id="edge" d="{sheet_path(paper)}"/>
    <path id="marks" d="{marks_path(sheet.marks)}"/>
    {openings}
    </g>
    <g id="notes" fill="#2a5c96" font-family="sans-serif" text-anchor="middle" dominant-baseline="central">
    <path d="{paper_path(paper)}" fill="none" stroke="#2a5c96" stroke-width="0.2" stroke-dasharray="2 2"/>
    <path d="{ruler_path(sheet)}" fill="none" stroke="#2a5c96" stroke-width="0.2"/>
    {notes}
    </g>
    </svg>
    """

  file.xml()
}

// The notes lie over the lines to cut, which have to show through this.
fn mark(finding: Finding) -> Html {
  course = match finding.weakness {
    :loose_center(center) => path.of_rings([center])
    :fragile_strip(narrows) => path.of_segments(narrows.map(narrow => narrow.gap))
  }

  """
    <path d="{course}" fill="{caution}" stroke="{caution}" stroke-width="1" stroke-linecap="round" stroke-linejoin="round" opacity="0.35"/>
    """
}

fn in_bold(label: Label) -> Html {
  """
    <text x="{label.x}" y="{label.y}" font-size="{label.size}" font-weight="bold" fill="{caution}">{label.text}</text>
    """
}
