test "the marks don't match themselves on a sheet that's turned or face down" (paper: Paper) {
  marks = marks_for(paper)
  (width, height) = (paper.width, paper.height)
  for (flips_x, flips_y, swaps) in List.filled_by(7, i => (i % 2 == 0, i % 4 < 2, i < 4)) {
    turned = marks.map(mark => {
      x = if flips_x { width - mark.x } else { mark.x }
      y = if flips_y { height - mark.y } else { mark.y }
      if swaps { Mark { x: y, y: x } } else { Mark { x, y } }
    })

    expect not turned.all(mark => marks.has(mark))
  }
}
