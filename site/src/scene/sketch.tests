import ./color { ink }

fn looking(yaw: F64) -> Sketch {
  Sketch(Camera(point(0.0, 0.0, 0.0), Pixel { x: 0.0, y: 0.0 }, yaw, 0.7, 10.0))
}

test "far squares are painted first, and a bridge after what's under it" {
  (yaw, expected) = each((0.0, [2, 1, 0]), (3.1, [1, 0, 2]))
  var sketch = looking(yaw)
  for (y, height) in [(0, 2.0), (0, 1.0), (1, 5.0)] {
    sketch.move_to(Square { x: 0, y }, height)
    sketch.ball(point(0.0, F64(y), height), 1.0, ink)
  }

  expect sketch.painting_order().map(i => Int(i)) == expected
}

test "a face shows only from outside" {
  (yaw, shown) = each((0.0, 1), (3.1, 0))
  var sketch = looking(yaw)
  sketch.face([point(0.0, 0.0, 0.0), point(1.0, 0.0, 0.0), point(0.0, 0.0, 1.0)], ink)
  expect sketch.shapes.size == shown
}
