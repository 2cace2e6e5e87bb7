// The edges here are read from the picture in paint/room.stet.

// Points two units apart, which cover a rectangle.
fn area(left: Int, top: Int, right: Int, bottom: Int) -> List<Point> {
  var points = List<Point>()
  for x in left..=right by 2 {
    for y in top..=bottom by 2 { points.push(xy(F64(x), F64(y))) }
  }

  points
}

test "any cat naps if it's let go anywhere on the sofa's seat or back, or on the windowsill" {
  cat = each(Cat.all)
  for point in area(344, 152, 780, 270) + area(52, 190, 308, 226) + [layout.bed(cat)] {
    expect not lands_on_floor(cat, point)
  }
}

test "any cat plays if it's let go anywhere on the floor" {
  cat = each(Cat.all)
  for point in area(0, 300, 960, 540) { expect lands_on_floor(cat, point) }
}

test "a cat plays if its paws reach the floor beside the sofa, or in front of it" {
  cat = each(Cat.all)
  for point in area(0, 260, 340, 300) + area(784, 260, 960, 300) + area(344, 274, 780, 300) {
    expect lands_on_floor(cat, point)
  }
}
