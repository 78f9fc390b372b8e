import ../helpers { block, frame }

fn two_blocks() -> Drawing {
  var drawing = Drawing()
  drawing.apply(:add("Low", ink.red, block(10, 10, 60, 60)))
  drawing.apply(:add("High", ink.blue, block(100, 10, 20, 20)))
  drawing
}

fn names(drawing: Drawing) -> List<Text> { drawing.shapes.map(shape => shape.name) }

test "a move stops at the edge of the paper" {
  var drawing = two_blocks()
  drawing.apply(:move(1, 50, -5000))
  expect drawing.shapes[0].figure == block(15, 0, 60, 60)
  drawing.apply(:move(1, Int.max_value(), Int.max_value()))
  expect drawing.shapes[0].figure == block(360, 240, 60, 60)
}

test "paper that would leave a shape off it is refused, and so is a shape that's off the paper" {
  var drawing = two_blocks()
  drawing.apply(:set_paper(Paper { width: 1199, height: 700 }))
  expect drawing.paper == Paper {}
  drawing.apply(:set_paper(Paper { width: 1200, height: 700 }))
  expect drawing.paper == Paper { width: 1200, height: 700 }
  drawing.apply(:add("Off", ink.red, block(110, 0, 11, 10)))
  expect names(drawing) == ["Low", "High"]
}

test "shapes are restacked, renamed and removed by their ids" {
  var drawing = two_blocks()
  drawing.apply(:restack(1, 9))
  drawing.apply(:rename(2, "Under"))
  expect names(drawing) == ["Under", "Low"]
  drawing.apply(:remove(2))
  drawing.apply(:remove(2))
  expect names(drawing) == ["Low"]
}

test "a proposal counts once, and not after its shape has moved" {
  var drawing = two_blocks()
  proposal = drawing.shapes[0].propose(:center_traced, frame(10, 10))
  drawing.apply(:move(1, 10, 0))
  expect not drawing.approve(proposal)
  drawing.apply(:move(1, -10, 0))
  expect drawing.approve(proposal)
  expect not drawing.approve(proposal)
  expect drawing.shapes[0].revisions.size == 1
}

test "an outline that's taken back follows the shape to where it has been moved" {
  var drawing = two_blocks()
  expect drawing.approve(drawing.shapes[0].propose(:reshaped, block(20, 20, 30, 30)))
  drawing.apply(:move(1, 1000, 500))
  earlier = drawing.shapes[0].earlier_figure(drawing.paper) else panic("it was reshaped")
  expect earlier == block(110, 60, 60, 60)
  expect drawing.approve(drawing.shapes[0].propose(:taken_back, earlier))
  expect drawing.shapes[0].earlier_figure(drawing.paper) is none
}

test "a saved drawing reads back, unless it breaks a rule" {
  saved = json.encode(two_blocks())
  expect json.try_decode<Drawing>(saved) == two_blocks()
  expect json.try_decode<Drawing>(saved.replace(`"id":2`, `"id":1`)) is none
  expect json.try_decode<Drawing>(saved.replace(`"width":4200`, `"width":600`)) is none
}
