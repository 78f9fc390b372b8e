fn read_point(text: Str) -> (F64?, F64?) {
  (x, y) = text.cut(' ')
  (x.to_float(), y?.to_float())
}

test "a path has every corner of a line, in order and in millimeters" (
  first: Point,
  rest: List<Point>,
) {
  line = [first] + rest
  written = of_rings([line]).strip_prefix("M")?.strip_suffix("Z") else panic("a ring is closed")
  expect written.split('L').list().map(corner => read_point(corner))
    == line.map(point => (some(F64(point.x) / 10.0), some(F64(point.y) / 10.0)))
}
