// The paper, lying on a cutting mat.
import ../geometry/point { mm }
import ../state/studio
import ./parts { Inked }

pub view Worktable() {
  paper = studio.drawing.paper

  <div class="worktable mat">
    <svg
      viewBox="-10 -10 {mm(paper.width + 200)} {mm(paper.height + 200)}"
      role="img"
      aria-label="The paper"
    >
      <rect class="paper" width={mm(paper.width)} height={mm(paper.height)}/>
      for shape in studio.drawing.shapes { <Inked shape={shape}/> }
    </svg>
  </div>
}
