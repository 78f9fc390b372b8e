// All about the shape that's selected.
import icons
import ../geometry/point { mm }
import ../rules/neighbors { Neighbor, neighbors_of }
import ../rules/shape { Shape }
import ../state/approval
import ../state/reshaping
import ../state/studio
import ../state/tracing
import ./ink_picker { InkPicker }
import ./mm_field { MmField }
import ./parts { IconButton, width_of }

pub view Inspector(shape: Shape) {
  live bounds = shape.figure.bounds()
  live paper = studio.drawing.paper

  <section aria-label="Selected shape">
    <div class="heading">
      <input
        aria-label="Name of the shape"
        value={shape.name}
        on.change={if not value.is_blank() { studio.change(:rename(shape.id, value.trim())) }}
      />
      <IconButton label="Done with this shape" icon={icons.x} on.click={studio.select(none)}/>
    </div>
    <p class="muted facts">
      "{shape.ink.name}, {mm(@bounds.width())} × {mm(@bounds.height())} mm, on stencil {studio.stencil_of(shape.id)}"
    </p>
    <InkPicker
      label="Ink of the shape"
      inks={studio.drawing.inks()}
      chosen={shape.ink}
      on.pick={studio.change(:set_ink(shape.id, value))}
    />
    <div class="pair">
      <MmField
        label="From the left"
        tenths={@bounds.left}
        least={0}
        most={@paper.width - @bounds.width()}
        on.set={studio.change(:move(shape.id, value - @bounds.left, 0))}
      />
      <MmField
        label="From the top"
        tenths={@bounds.top}
        least={0}
        most={@paper.height - @bounds.height()}
        on.set={studio.change(:move(shape.id, 0, value - @bounds.top))}
      />
    </div>
    <Commands shape={shape}/>
    <label>
      <input
        type="checkbox"
        role="switch"
        checked={shape.keeps_place}
        on.change={studio.change(:set_keeps_place(shape.id, checked))}
      />
      "Keep its place"
    </label>
    <label>
      <input
        type="checkbox"
        role="switch"
        checked={shape.has_second_coat}
        on.change={studio.change(:set_second_coat(shape.id, checked))}
      />
      "Second coat"
    </label>
    <Neighbors shape={shape}/>
    <Revisions shape={shape}/>
  </section>
}

view Commands(shape: Shape) {
  live top = studio.drawing.shapes.size - 1
  live layer = studio.drawing.layer_of(shape.id)

  <div class="commands">
    <IconButton
      label="Put on top"
      icon={icons.arrow_up_to_line}
      disabled={@layer == @top}
      on.click={studio.change(:restack(shape.id, @top))}
    />
    <IconButton
      label="Put underneath"
      icon={icons.arrow_down_to_line}
      disabled={@layer == 0}
      on.click={studio.change(:restack(shape.id, 0))}
    />
    <IconButton label="Duplicate" icon={icons.copy_plus} on.click={studio.duplicate(shape)}/>
    <IconButton label="Delete" icon={icons.trash} on.click={studio.change(:remove(shape.id))}/>
  </div>
  <div class="pair">
    <button class="small" on.click={tracing.begin_center(shape.id)}>"Trace a center"</button>
    <button class="small" on.click={reshaping.begin(shape)}>"Reshape or turn"</button>
  </div>
}

view Neighbors(shape: Shape) {
  live neighbors = neighbors_of(shape, studio.drawing)

  if @neighbors.is_empty() {
    <p class="muted facts">"No other shape is close enough to need a different stencil."</p>
  } else {
    <h3>"It can't share a stencil with"</h3>
    <ul class="neighbors">
      for neighbor in @neighbors {
        <li>
          <button
            class="link"
            aria-label="Go to {neighbor.name}"
            on.click={studio.select(neighbor.id)}
          >
            {neighbor.name}
          </button>
          <span class="muted">
            {reason(neighbor)}
            if neighbor.is_side_by_side_with(shape, studio.drawing) { ", side by side" }
          </span>
        </li>
      }
    </ul>
  }
}

view Revisions(shape: Shape) {
  if not shape.revisions.is_empty() {
    <h3>"Approved by the artist"</h3>
    <p class="muted facts revisions">
      "{shape.revisions.map(revision => Text(revision.alteration.outcome)).join(", ")}. "
      if shape.earlier_figure(studio.drawing.paper) is some(earlier) {
        <button
          class="link"
          on.click={_ = await approval.seek([shape.propose(:taken_back, earlier)])}
        >
          "Take back the last"
        </button>
      }
    </p>
  }
}

fn reason(neighbor: Neighbor) -> Text {
  gap = neighbor.gap else return if neighbor.lies_on_top { "lies on top" } else { "lies under" }
  cause = if neighbor.relation == :thin_strip { "a fragile strip" } else { "in the brush's reach" }
  "{width_of(gap)}, {cause}"
}
