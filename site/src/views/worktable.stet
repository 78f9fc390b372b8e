// The paper, lying on a cutting mat.
import uploads
import extra/zoomable/buttons { Buttons }
import ../geometry/camera { most_zoom }
import ../geometry/path { in_mm }
import ../geometry/point { mm }
import ../geometry/segment { Segment }
import ../rules/draft { Draft }
import ../rules/neighbors { neighbors_of }
import ../rules/shape { Shape }
import ../state/backdrop
import ../state/crosshair
import ../state/pointing
import ../state/reshaping
import ../state/studio
import ../state/tracing
import ./parts { Inked, Warning }
import ./picture_panel { PictureLayer }

pub view Worktable() {
  live place = pointing.placement

  // Lettering stays one size on the screen, whatever the paper and the zoom.
  live letter_size = max(pointing.frame.width, pointing.frame.height) / 60.0 / @place.scale

  <uploads.DropZone
    class="worktable mat"
    on.files={if value.first() is some(file) { backdrop.choose(file) }}
  >
    <svg
      viewBox={pointing.frame.view_box()}
      class.is-tracing={tracing.tool != :move}
      class.is-reshaping={reshaping.draft is not none}
      role="img"
      aria-label="The paper"
      on.pointerdown={pointing.press(event)}
      on.pointermove={pointing.move(event)}
      on.pointerup={pointing.lift(event)}
      on.pointercancel={pointing.cancel(event)}
      on.wheel={pointing.turn_wheel(event)}
    >
      <g
        transform="translate({@place.x} {@place.y}) scale({@place.scale})"
        font-size={@letter_size}
      >
        <rect
          class="paper"
          width={mm(studio.drawing.paper.width)}
          height={mm(studio.drawing.paper.height)}
        />
        for shape in studio.drawing.shapes {
          <g class="shape" transform={offset_of(shape.id)}><Inked shape={shape}/></g>
        }
        <PictureLayer/>
        for finding in studio.findings {
          <g transform={offset_of(finding.shape_id)}>
            <Warning finding={finding} size={@letter_size}/>
          </g>
        }
        if pointing.pulled_draft is some(draft) {
          <DraftOutline draft={draft}/>
        } else if studio.selected is some(shape) {
          <Selection shape={as_dragged(shape)}/>
        }
        <Sketch/>
        if crosshair.is_in_use { <Crosshair arm={@letter_size}/> }
      </g>
    </svg>
    if studio.drawing.shapes.is_empty() and backdrop.picture is none and tracing.tool == :move {
      <p class="invitation">
        "Drop a photo of the artist's drawing here, or pick a tool and start tracing."
      </p>
    }
    <button
      class="crosshair-keys small"
      aria-label="Crosshair"
      on.focus={crosshair.take_up()}
      on.blur={crosshair.put_down()}
      on.keydown={crosshair.steer(event)}
      on.click={crosshair.press()}
    >
      "Arrows move the crosshair, finely with Shift. Enter clicks, or begins and ends a drag."
    </button>
    <Buttons
      can_zoom_in={@place.scale < most_zoom}
      can_zoom_out={@place.scale > 1.0}
      on.zoom={pointing.zoom(value)}
    />
  </uploads.DropZone>
}

fn offset_of(id: Int) -> Text? {
  slide = try pointing.slide
  if slide.id == id { "translate({mm(slide.across)} {mm(slide.down)})" } else { none }
}

fn as_dragged(shape: Shape) -> Shape {
  slide = pointing.slide else return shape
  if slide.id != shape.id { return shape }
  Shape { ..shape, figure: shape.figure.slid(slide.across, slide.down) }
}

// Outlines the chosen shape, and measures each gap that keeps it off another's stencil.
view Selection(shape: Shape) {
  live outline = path.of_figure(shape.figure)
  live neighbors = neighbors_of(shape, studio.drawing)

  <path class="halo" d={@outline}/>
  <path class="selection" d={@outline}/>
  for neighbor in @neighbors {
    if neighbor.gap is some(gap) { <Measure gap={gap}/> }
  }
}

view DraftOutline(draft: Draft) {
  live outline = path.of_rings(draft.rings)

  <g transform="translate({mm(draft.across)} {mm(draft.down)})">
    <path class="draft inked" d={@outline} fill="{draft.shape.ink.color()}"/>
    <path class="halo" d={@outline}/>
    <path class="selection" class.is-crossed={reshaping.figure is none} d={@outline}/>
    <path class="dots small" d={path.of_dots(draft.rings.flatten())}/>
  </g>
}

// The line that's being traced.
view Sketch() {
  live line = if tracing.knots.is_empty() {
    pointing.sketch
  } else {
    tracing.line_through(tracing.knots)
  }

  live dots = tracing.knots.map(knot => knot.place.nearest_point())

  if not @line.is_empty() {
    <path class="sketch" d={path.of_rings([@line])} fill="{tracing.color.color()}"/>
    <path class="halo" d={path.of_line(@line)}/>
    <path class="selection" d={path.of_line(@line)}/>
  }
  <path class="dots" d={path.of_dots(@dots)}/>
  <path class="dots first" d={path.of_dots(@dots.first_items(1))}/>
}

view Crosshair(arm: F64) {
  (x, y) = (in_mm(crosshair.place.x), in_mm(crosshair.place.y))
  lines = "M{x - arm} {y}H{x + arm}M{x} {y - arm}V{y + arm}"

  <path class="halo" d={lines}/>
  <path class="measure crosshair" d={lines}/>
}

view Measure(gap: Segment) {
  <path class="halo" d={path.of_segments([gap])}/>
  <path class="measure" d={path.of_segments([gap])}/>
  <text class="measure-text" x={in_mm(gap.middle().x)} y={in_mm(gap.middle().y)} dy="-0.6em">
    {in_mm(gap.length()).to_fixed(1)}
  </text>
}
