// Where the player is looking from, and the camera that gives that view.
import ../rules/gorge { Gorge }
import ./camera { Camera, Pixel }
import ./space { Point, point, step_height }

pub const closest_zoom = 3.0

// At a zoom of 1, the whole gorge fits the canvas.
pub data Viewpoint { yaw: F64 = 0.5, tilt: F64 = 0.62, zoom: F64 = 1.0 }

// Follows a drag of so many pixels, and a pinch that scales by `spread`.
pub fn Viewpoint.follow(edit self, dx: F64, dy: F64, spread: F64) {
  @yaw -= dx * 0.007
  @tilt = (@tilt + dy * 0.005).clamp(0.4, 1.35)
  @zoom = (@zoom * spread).clamp(1.0, closest_zoom)
}

// The more that it's zoomed in, the more the camera centers on `subject`.
pub fn Viewpoint.camera(self, gorge: Gorge, subject: Point, width: F64, height: F64) -> Camera {
  top = F64(gorge.summit()) * step_height
  middle = point(F64(gorge.width - 1) / 2.0, F64(gorge.length) / 2.0, top / 2.0)
  (low, high) = extent(Camera(middle, Pixel { x: 0.0, y: 0.0 }, @yaw, @tilt, 1.0), gorge)
  fit = min(width / (high.x - low.x), height / (high.y - low.y)) * 0.97
  closeness = min((@zoom - 1.0) * 2.0, 1.0)
  slack = fit * (1.0 - closeness)
  center = Pixel {
    x: (width - (low.x + high.x) * slack) / 2.0,
    y: (height - (low.y + high.y) * slack) / 2.0,
  }

  Camera(middle.toward(subject, closeness), center, @yaw, @tilt, fit * @zoom)
}

// The top left and bottom right of the picture of the gorge, which is roughly a wedge.
fn extent(camera: Camera, gorge: Gorge) -> (Pixel, Pixel) {
  (far, top) = (F64(gorge.length) + 1.0, F64(gorge.summit()) * step_height + 2.6)
  var low = Pixel { x: 0.0, y: 0.0 }, high = low
  for x in [-2.0, F64(gorge.width) + 1.0] {
    for (y, z) in [(-0.5, -0.6), (-0.5, 1.5), (far, -0.6), (far, top)] {
      pixel = camera.project(point(x, y, z))
      low = Pixel { x: min(low.x, pixel.x), y: min(low.y, pixel.y) }
      high = Pixel { x: max(high.x, pixel.x), y: max(high.y, pixel.y) }
    }
  }

  (low, high)
}
