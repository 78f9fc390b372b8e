// The limits that the stencils have to keep, and the size of the paper.
import ../geometry/point
import ../rules/drawing { Limits, thinnest_strip, widest_brush, widest_seam, widest_strip }
import ../rules/shape { Paper }
import ../state/studio
import ./mm_field { MmField }

pub view Settings() {
  live limits = studio.drawing.limits
  live paper = studio.drawing.paper
  live smallest = studio.drawing.smallest_paper()

  <section aria-label="Sheets and brush">
    <h2>"Sheets and brush"</h2>
    <div class="pair">
      <MmField
        label="Fragile strip"
        hint="Sheet this narrow, or narrower, may tear."
        tenths={@limits.strip}
        least={thinnest_strip}
        most={widest_strip}
        on.set={studio.change(:set_limits(Limits { ..@limits, strip: value }))}
      />
      <MmField
        label="Brush margin"
        hint="How far ink may stray past an opening."
        tenths={@limits.brush}
        least={0}
        most={widest_brush}
        on.set={studio.change(:set_limits(Limits { ..@limits, brush: value }))}
      />
    </div>
    <MmField
      label="Seam"
      hint="How far two inks may overlap and still be side by side."
      tenths={@limits.seam}
      least={0}
      most={widest_seam}
      on.set={studio.change(:set_limits(Limits { ..@limits, seam: value }))}
    />
    <label>
      <input
        type="checkbox"
        role="switch"
        checked={@limits.has_one_ink_each}
        on.change={studio.change(:set_limits(Limits { ..@limits, has_one_ink_each: checked }))}
      />
      "Only one ink on each stencil"
    </label>
  </section>
  <section aria-label="Paper">
    <hgroup>
      <h2>"Paper"</h2>
      <p>"It's trimmed from the right and the bottom, as far as the shapes allow."</p>
    </hgroup>
    <div class="pair">
      <MmField
        label="Paper width"
        tenths={@paper.width}
        least={@smallest.width}
        most={point.longest}
        on.set={studio.change(:set_paper(Paper { ..@paper, width: value }))}
      />
      <MmField
        label="Paper height"
        tenths={@paper.height}
        least={@smallest.height}
        most={point.longest}
        on.set={studio.change(:set_paper(Paper { ..@paper, height: value }))}
      />
    </div>
  </section>
}
