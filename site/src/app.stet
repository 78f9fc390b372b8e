import ./geometry/path
import ./geometry/point { mm }
import ./state/studio

view Page() {
  paper = studio.drawing.paper

  <svg
    viewBox="0 0 {mm(paper.width)} {mm(paper.height)}"
    role="img"
    aria-label={studio.drawing.title}
  >
    for shape in studio.drawing.shapes {
      <path d={path.of_figure(shape.figure)} fill="{shape.ink.color()}"/>
    }
  </svg>
}
