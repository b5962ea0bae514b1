import ../rules/atlas { Course }
import ../rules/helpers { line }
import ./camera { Camera, Pixel }
import ./space { point }

fn from_above() -> Sketch {
  Sketch(Camera(point(0.0, 0.0, 0.0), Pixel { x: 0.0, y: 0.0 }, 0.0, 1.5707, 100.0))
}

// Each label's text, and the row of the gorge that it's on.
fn labels(sketch: Sketch) -> List<Text> {
  sketch.shapes.filter_map(shape => {
    :label(middle, text, _, _) = shape else return none
    some("{text} at {(-middle.y / 100.0).to_fixed(0)}")
  })
}

test "a countdown starts from the tail" {
  var sketch = from_above()
  draw_note(edit sketch, :countdown(line(0, 4, :north, "sss")))
  expect labels(sketch) == ["1 at 4", "2 at 5", "3 at 6"]
}

test "each terrace is labeled with its level" {
  var sketch = from_above()
  draw_levels(edit sketch, Gorge(Course.raven.map))
  expect labels(sketch) == ["Level 3 at 5", "Level 5 at 9", "Level 8 at 13"]
}
