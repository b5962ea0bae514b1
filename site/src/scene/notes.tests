import ../rules/atlas { Course }
import ../rules/helpers { line }
import ./camera { Camera, Pixel }
import ./space { point, step_height }

fn from_above(scale: F64 = 100.0) -> Sketch {
  Sketch(Camera(point(0.0, 0.0, 0.0), Pixel { x: 0.0, y: 0.0 }, 0.0, 1.5707, scale))
}

// Each label's text, and the row of the gorge that it's on.
fn labels(sketch: Sketch) -> List<Text> {
  sketch.shapes.filter_map(shape => {
    :label(middle, text, _, _) = shape else return none
    some("{text} at {(-middle.y / 100.0).to_fixed(0)}")
  })
}

test "a countdown starts from the tail" {
  var sketch = from_above()
  draw_note(edit sketch, Gorge(Course.larch.map), :countdown(line(0, 4, :north, "sss")))
  expect labels(sketch) == ["1 at 4", "2 at 5", "3 at 6"]
}

test "each terrace is labeled with its level" {
  var sketch = from_above()
  draw_levels(edit sketch, Gorge(Course.raven.map))
  expect labels(sketch) == ["Level 3 at 5", "Level 5 at 9", "Level 8 at 13"]
}

fn tags(route: List<Piece>, scale: F64) -> List<Text> {
  var sketch = from_above(scale: scale)
  draw_note(edit sketch, Gorge(Course.larch.map), :route(:red, route))
  labels(sketch).map(label => label.cut(' ').0)
}

test "a route is tagged with its level at its start and after each climb, if there's room" {
  route = line(3, 0, :north, "sedesq", base: 2)
  expect tags(route, 100.0) == ["1", "1½", "2", "2½"]
  expect tags(route, 20.0) == ["1", "2"]
  expect tags(route[1..], 100.0) == ["1½", "2", "2½"]
}

// Larch Gully's first terrace is at level 3, and this piece is a level above it.
test "a route's dots stand on posts that reach the ground" {
  var sketch = Sketch(Camera(point(0.0, 0.0, 0.0), Pixel { x: 0.0, y: 0.0 }, 0.0, 0.0, 100.0))
  draw_note(edit sketch, Gorge(Course.larch.map), :route(:red, line(3, 6, :north, "s", base: 8)))
  :lines([post], _, _) = sketch.shapes[0] else panic("the post is drawn first")
  expect post.map(end => (-end.y / 100.0 / step_height).to_fixed(1)) == ["6.0", "8.0"]
}
