import icons { Icon }
import widgets/toasts
import ../geometry/bounds { Bounds }
import ../geometry/point { mm }
import ../rules/findings { Finding }
import ../rules/shape { Alteration }
import ../rules/weak_spots { narrowest }
import ../state/approval
import ../state/studio
import ./parts { width_of }

pub view WeakSpots() {
  <section aria-label="Weak spots" tabindex="-1">
    <h2>"Weak spots"</h2>
    if studio.findings.is_empty() {
      <p class="all-clear success">
        <Icon name={icons.circle_check}/>"No loose centers or fragile strips."
      </p>
    } else {
      <ul>
        for finding in studio.findings { <WeakSpot finding={finding}/> }
      </ul>
    }
  </section>
}

view WeakSpot(finding: Finding) {
  <li class="weak-spot">
    <span class="letter">{finding.letter()}</span>
    <div>
      match finding.weakness {
        :loose_center(center) => {
          size = Bounds.around(center)
          <strong>"Loose center in {finding.shape_name}"</strong>
          <p class="muted">
            "A piece of {mm(size.width())} × {mm(size.height())} mm would fall out."
          </p>
          <div class="remedies">
            <Remedy finding={finding} alteration={:bridged} label="Bridge"/>
            <Remedy finding={finding} alteration={:filled} label="Fill in"/>
          </div>
        }
        :fragile_strip(narrows) => {
          <strong>"Fragile strip in {finding.shape_name}"</strong>
          <p class="muted">"A strip {width_of(narrowest(narrows))} wide may tear."</p>
          <Remedy finding={finding} alteration={:widened} label="Widen"/>
        }
      }
    </div>
  </li>
}

view Remedy(finding: Finding, alteration: Alteration, label: Str) {
  <button
    class="small"
    aria-label="{label} {finding.letter()}"
    on.click={mend(finding, alteration)}
  >
    "{label}…"
  </button>
}

action mend(finding: Finding, alteration: Alteration) {
  skip if running

  proposals = finding.remedies(alteration, studio.drawing)
  if proposals.is_empty() {
    studio.select(finding.shape_id)
    toasts.show(advice_without(alteration), kind: :warning, duration: 10s)
  } else {
    _ = await approval.seek(proposals)
  }
}

table advice_without(alteration: Alteration) -> Str {
  :bridged => "No bridge fits there. Bridge any centers around this one first, or fill it in."
  else     => "There's no room to do that. You can reshape the outline by hand."
}
