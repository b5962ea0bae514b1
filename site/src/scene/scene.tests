import ../rules/atlas { Course }
import ./space { point }
import ./viewpoint { Viewpoint }

fn flies(color_of: Side, winner: Side?, course: Course) -> Bool {
  gorge = course.start(:red).gorge
  camera = (Viewpoint {}).camera(gorge, point(0.0, 0.0, 0.0), 800.0, 600.0)
  sketch = (Scene { gorge, trains: [], seconds: 0.0, winner }).sketch(camera)
  sketch.shapes.any(shape => shape is :polygon(_, color) and color == livery(color_of))
}

test "the station flies the winner's color" (course: Course, side: Side) {
  expect flies(side, side, course)
  expect not flies(side, side.other(), course) and not flies(side, none, course)
}
