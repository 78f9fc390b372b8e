import ../geometry/path
import ../rules/findings { findings_on }
import ../rules/lettering { labels_for, ruler_path }
import ../rules/pattern { Pattern }
import ../rules/pattern_paths { marks_path, paper_path, sheet_path }
import ../state/studio
import ./parts { Warning }

// A cutting pattern, to go in an SVG whose units are millimeters. Solid black lines are to be cut.
pub view PatternArt(sheet: Pattern) {
  live labels = labels_for(sheet, studio.drawing.title, studio.patterns.size)

  <g fill="none" stroke="#2a5c96" stroke-width="0.25">
    <path d={paper_path(sheet.paper)} stroke-dasharray="2 2"/>
    <path class="ruler" d={ruler_path(sheet)}/>
  </g>

  // These go underneath, so that they hide no line that has to be cut.
  for finding in findings_on(sheet, studio.findings) { <Warning finding={finding} size={5.0}/> }
  <g
    class="cuts"
    fill="none"
    fill-rule="evenodd"
    stroke="black"
    stroke-width="0.3"
    stroke-linejoin="round"
  >
    <path d={sheet_path(sheet.paper)}/>
    <path class="alignment" d={marks_path(sheet.marks)} fill="#bbb"/>
    for shape in sheet.shapes {
      <path
        class="opening"
        d={path.of_figure(shape.figure)}
        fill="{shape.ink.color()}"
        fill-opacity="0.3"
      />
    }
  </g>
  <g class="lettering" fill="#1d3f68" text-anchor="middle" dominant-baseline="central">
    for i, label in @labels key i {
      <text x={label.x} y={label.y} font-size={label.size}>{label.text}</text>
    }
  </g>
}
