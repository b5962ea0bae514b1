// Where the player is looking from, and the camera that gives that view.
import ../rules/gorge { Gorge }
import ../rules/track { Heading }
import ./camera { Camera, Pixel }
import ./curve { direction }
import ./space { Point, blend, point, settle, step_height }

const closest_zoom = 2.0

// At a zoom of 0 the whole gorge fits the canvas, and at 1 the squares are a good size for playing.
pub data Viewpoint { yaw: F64 = 0.5, tilt: F64 = 0.66, zoom: F64 = 0.0 }

// Follows a drag of so many pixels, and a pinch that scales by `spread`.
pub fn Viewpoint.follow(edit self, dx: F64, dy: F64, spread: F64) {
  @yaw -= dx * 0.007
  @tilt = (@tilt + dy * 0.005).clamp(0.4, 1.35)
  @zoom = (@zoom + 1.5 * spread.log2()).clamp(0.0, closest_zoom)
}

pub fn Viewpoint.toward(self, goal: Viewpoint, share: F64) -> Viewpoint {
  Viewpoint {
    yaw: settle(@yaw, goal.yaw, share),
    tilt: settle(@tilt, goal.tilt, share),
    zoom: settle(@zoom, goal.zoom, share),
  }
}

// Which way a heading points on the screen, in degrees clockwise from straight up.
pub fn Viewpoint.bearing(self, heading: Heading) -> Int {
  camera = Camera(point(0.0, 0.0, 0.0), Pixel { x: 0.0, y: 0.0 }, @yaw, @tilt, 1.0)
  tip = camera.project(direction(heading))
  tip.x.atan2(-tip.y).to_degrees().round().to_int_clamped()
}

// The more that it's zoomed in, the more the camera centers on `subject`.
pub fn Viewpoint.camera(self, gorge: Gorge, subject: Point, width: F64, height: F64) -> Camera {
  top = F64(gorge.summit()) * step_height
  middle = point(F64(gorge.width - 1) / 2.0, F64(gorge.length) / 2.0, top / 2.0)
  (low, high) = extent(Camera(middle, Pixel { x: 0.0, y: 0.0 }, @yaw, @tilt, 1.0), gorge)
  whole = min(width / (high.x - low.x), height / (high.y - low.y)) * 0.97
  close = max(whole * 1.3, max(min(width, height) / 10.0, 56.0))
  scale = blend(whole, close, @zoom)
  closeness = min(1.3 * (1.0 - whole / scale), 1.0)
  slack = scale * (1.0 - closeness)
  center = Pixel {
    x: (width - (low.x + high.x) * slack) / 2.0,
    y: (height - (low.y + high.y) * slack) / 2.0,
  }

  Camera(middle.toward(subject, closeness), center, @yaw, @tilt, scale)
}

// The top left and bottom right of the picture of the gorge, which is roughly a wedge.
fn extent(camera: Camera, gorge: Gorge) -> (Pixel, Pixel) {
  (far, top) = (F64(gorge.length) + 1.0, F64(gorge.summit()) * step_height + 2.6)
  var low = Pixel { x: 0.0, y: 0.0 }, high = low
  for x in [-2.0, F64(gorge.width) + 1.0] {
    for (y, z) in [(-0.5, -0.6), (-0.5, 1.5), (far, -0.6), (far, top)] {
      pixel = camera.project(point(x, y, z))
      low = Pixel { x: min(low.x, pixel.x), y: min(low.y, pixel.y) }
      high = Pixel { x: max(high.x, pixel.x), y: max(high.y, pixel.y) }
    }
  }

  (low, high)
}
