// Shows the artist a change to an outline, before and after, in its place in the print.
import icons { Icon }
import widgets/dialog
import ../geometry/bounds { Bounds }
import ../geometry/figure { Figure }
import ../geometry/path
import ../geometry/point { mm }
import ../rules/shape { Proposal, Shape }
import ../rules/weak_spots { weaknesses }
import ../state/approval
import ../state/studio
import ./parts { Inked }

pub view ApprovalDialog() {
  if not approval.choices.is_empty() { <Question choices={approval.choices}/> }
}

view Question(choices: List<Proposal>) {
  var shown = 0

  proposal = choices.get(@shown) else return
  name = studio.drawing.shape(proposal.shape_id)?.name else "the shape"
  title = "{proposal.alteration.question} {name}?"

  <dialog.Dialog class="approval" aria-label={title} on.close={approval.decline()}>
    <hgroup>
      <h2>{title}</h2>
      <p>"This alters the artist's outline, so nothing changes until the artist approves."</p>
    </hgroup>
    <div class="pair">
      <CloseUp caption="As it is" proposal={proposal} figure={proposal.before}/>
      <CloseUp caption="As proposed" proposal={proposal} figure={proposal.after}/>
    </div>
    <footer>
      if choices.size > 1 {
        <button class="ghost another" on.click={@shown = (@shown + 1) % choices.size}>
          <Icon name={icons.refresh_cw}/>
          "Another way ({@shown + 1} of {choices.size})"
        </button>
      }
      <button autofocus on.click={approval.decline()}>"Leave it as it is"</button>
      <button class="primary" on.click={approval.approve(proposal)}>"The artist approves"</button>
    </footer>
  </dialog.Dialog>
}

view CloseUp(caption: Str, proposal: Proposal, figure: Figure) {
  weak_spots = weaknesses(figure, studio.drawing.limits.strip).size

  <figure>
    <svg viewBox={square_around(proposal.changed_part())} role="img" aria-label={caption}>
      for shape in studio.drawing.shapes {
        <Inked
          shape={if shape.id == proposal.shape_id { Shape { ..shape, figure } } else { shape }}
        />
      }
      // Shapes that lie on top could otherwise hide the change.
      <path class="outline" d={path.of_figure(figure)}/>
    </svg>
    <figcaption>
      <strong>{caption}</strong>
      <span class="muted">{weak_spots.with_noun("weak spot", "weak spots")}</span>
    </figcaption>
  </figure>
}

const least_context = 250

fn square_around(part: Bounds) -> Text {
  side = max(part.width(), part.height()) * 5 / 4 + 2 * least_context
  (left, top) = ((part.left + part.right - side) / 2, (part.top + part.bottom - side) / 2)
  "{mm(left)} {mm(top)} {mm(side)} {mm(side)}"
}
