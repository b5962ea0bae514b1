import ../rules/atlas { Course }
import ./space { middle_of }

test "zoomed out, every square is on the canvas however it's turned" (
  course: Course,
  dx: i16,
  dy: i8,
) {
  gorge = Gorge(course.map)
  var viewpoint = Viewpoint {}
  viewpoint.follow(F64(dx), F64(dy), 0.5)
  (width, height) = each((900.0, 500.0), (360.0, 500.0))
  camera = viewpoint.camera(gorge, point(0.0, 0.0, 0.0), width, height)
  for square in gorge.squares() {
    pixel = camera.project(middle_of(square, gorge.height(square)))
    expect 0.0 < pixel.x < width and 0.0 < pixel.y < height
  }
}
