// Shows the printer a stack that takes fewer stencils, and all that it would change in the print.
import extra/zoomable { Zoomable }
import widgets/dialog
import ../geometry/path
import ../geometry/point { mm }
import ../rules/offer { Offer }
import ../rules/shape { Shape }
import ../state/offering
import ./parts { InkDot, Inked }

pub view OfferDialog() {
  if offering.offer is some(offer) { <Question offer={offer}/> }
}

view Question(offer: Offer) {
  var shows_marks = true

  <dialog.Dialog class="offer" aria-label="Use fewer stencils?" on.close={offering.cancel()}>
    <hgroup>
      <h2>"Use fewer stencils?"</h2>
      <p>"Only the stack changes. Every outline, place and ink stays as it is."</p>
    </hgroup>
    <p class="counts">
      <strong>
        "It takes {offer.count_before} stencils now, and would take {offer.count_after}."
      </strong>
      if offer.is_fewest {
        " That's the fewest that any allowed stack takes."
      } else {
        " That's the best that was found, and there may be a better stack."
      }
    </p>
    <div class="comparison">
      <Preview offer={offer} shows_marks={@shows_marks}/>
      <Swaps offer={offer} shows_marks={edit @shows_marks}/>
    </div>
    <footer>
      <button autofocus on.click={offering.cancel()}>"Cancel"</button>
      <button class="primary" on.click={offering.accept()}>"Accept"</button>
    </footer>
  </dialog.Dialog>
}

view Preview(offer: Offer, shows_marks: Bool) {
  (width, height) = (offer.after.paper.width, offer.after.paper.height)
  seams = path.of_segments(offer.swaps.flat_map(swap => swap.meeting.parts))

  // A margin leaves room for a mark at the edge of the paper.
  margin = max(width, height) / 40

  <div class="mat preview">
    <Zoomable label="Preview" fills={true}>
      <svg
        viewBox="{mm(-margin)} {mm(-margin)} {mm(width + 2 * margin)} {mm(height + 2 * margin)}"
        role="img"
        aria-label="The print as it would be"
      >
        <rect class="paper" width={mm(width)} height={mm(height)}/>
        for shape in offer.after.shapes { <Inked shape={shape}/> }
        if shows_marks {
          <path class="seam-halo" d={seams}/>
          <path class="seams" d={seams}/>
        }
      </svg>
    </Zoomable>
  </div>
}

view Swaps(offer: Offer, edit shows_marks: Bool) {
  <div class="swaps">
    if offer.swaps.is_empty() {
      <p>"No shapes of different inks would swap, so the print would look just the same."</p>
    } else {
      <h3>"{offer.swaps.size.with_noun("pair", "pairs")} of different inks would swap"</h3>
      // A mark can hide a thin line, which the printer may want to see.
      <label>
        <input type="checkbox" role="switch" checked={edit @shows_marks}/>
        "Mark where they meet"
      </label>
      <ul tabindex="0" aria-label="Pairs that would swap">
        for i, swap in offer.swaps key i {
          <li>
            <Named shape={offer.before.shapes[swap.lower]}/>
            " comes on top of "
            <Named shape={offer.before.shapes[swap.upper]}/>
          </li>
        }
      </ul>
    }
  </div>
}

view Named(shape: Shape) {
  <InkDot color={shape.ink}/>
  <strong>{shape.name}</strong>
}
