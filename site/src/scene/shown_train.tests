import ../rules/helpers { basin, line }
import ./camera { Camera, Pixel }
import ./space { point }

// Looks straight down at a train, and lists the squares that have some of its red paint.
fn painted_squares(train: ShownTrain) -> List<(Int, Int)> {
  var sketch = Sketch(Camera(point(0.0, 0.0, 0.0), Pixel { x: 0.0, y: 0.0 }, 0.0, 1.5707, 1.0))
  draw_train(edit sketch, Gorge(basin), train, 0.0)
  var found = List<(Int, Int)>()
  for shape in sketch.shapes {
    :polygon(corners, color) = shape else continue
    square =
      point((corners[0].x + corners[2].x) / 2.0, -(corners[0].y + corners[2].y) / 2.0, 0.0).square()
    is_red = color.red > 2.0 * color.green
    if is_red and not found.has((square.x, square.y)) { found.push((square.x, square.y)) }
  }

  found.sorted()
}

test "a car is drawn on each occupied piece, and none on the track behind or ahead" {
  train = ShownTrain { side: :red, cars: 3, line: line(0, 0, :north, "ssesqs"), engine_at: 4.0 }
  expect painted_squares(train) == [(0, 2), (1, 2), (2, 2)]
}
