// Small pieces that several screens draw.
import icons { Icon }
import ../geometry/path
import ../geometry/point { mm }
import ../geometry/segment { Segment }
import ../rules/findings { Finding }
import ../rules/ink { Ink }
import ../rules/lettering { Label, letter_for }
import ../rules/pattern { Pattern }
import ../rules/pattern_paths { marks_path, sheet_box, sheet_path }
import ../rules/shape { Shape }

pub view IconButton(label: Str, icon: icons.Drawing, ...button) {
  <button type="button" class="ghost icon" aria-label={label} data-tip={label} ...>
    <Icon name={icon}/>
  </button>
}

pub view InkDot(color: Ink) {
  <span class="ink-dot" style.background-color="{color.color()}"></span>
}

pub view Inked(shape: Shape) {
  <path class="inked" d={path.of_figure(shape.figure)} fill="{shape.ink.color()}"/>
}

pub view ShapeIcon(shape: Shape) {
  bounds = shape.figure.bounds()

  <svg
    class="shape-icon"
    aria-hidden="true"
    viewBox="{mm(bounds.left)} {mm(bounds.top)} {mm(bounds.width())} {mm(bounds.height())}"
  >
    <Inked shape={shape}/>
  </svg>
}

// A small picture of a stencil, with each opening filled by its ink.
pub view StencilCard(sheet: Pattern, ...button) {
  <button
    class="plain stencil-card"
    aria-label={sheet.name()}
    data-tip={if sheet.is_base() { none } else { sheet.ink_names() }}
    ...
  >
    <svg viewBox={sheet_box(sheet.paper)} aria-hidden="true">
      <path class="sheet" d={sheet_path(sheet.paper)}/>
      <path class="marks" d={marks_path(sheet.marks)}/>
      for shape in sheet.shapes { <Inked shape={shape}/> }
    </svg>
    <span class="caption">
      if sheet.is_base() {
        <small>{sheet.name()}</small>
      } else {
        <span class="stencil-number">{sheet.number}</span>
      }
      for i, color in sheet.inks() key i { <InkDot color={color}/> }
    </span>
  </button>
}

// Marks a weak spot on a drawing or a pattern. `size` is the height of its letter, in millimeters.
pub view Warning(finding: Finding, size: F64) {
  Label { text, x, y, .. } = letter_for(finding, size)

  <g class="warning-mark">
    match finding.weakness {
      :loose_center(center) => <path class="loose" d={path.of_rings([center])}/>
      :fragile_strip(narrows) => <path
        class="fragile"
        d={path.of_segments(narrows.map(narrow => narrow.gap))}
      />
    }
    <g class="tag">
      <circle cx={x} cy={y} r={size * 0.8}/>
      <text x={x} y={y} font-size={size}>{text}</text>
    </g>
  </g>
}

pub fn width_of(gap: Segment) -> Text { "{path.in_mm(gap.length()).to_fixed(1)} mm" }
