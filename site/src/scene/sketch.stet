// Turns things in the model into flat shapes, in the order in which they have to be painted.
//
// A canvas has no depth buffer. But everything here stands in one square, so it's enough to paint
// the squares from back to front, and what's in each one from the bottom up.
import ../rules/track { Square }
import ./camera { Camera, Pixel }
import ./color { Color, cream, hex }
import ./space { Point, middle_of, point }

const sun = point(-0.25, -0.6, 0.76)
const shade = hex(0x2b2850)

pub type Shape =
  | polygon(corners: List<Pixel>, color: Color)
  | lines(paths: List<List<Pixel>>, width: F64, color: Color)
  | disc(middle: Pixel, radius: F64, color: Color)
  | label(middle: Pixel, text: Text, size: F64, color: Color)

// The shapes from `start` up to the next layer's are painted together.
type Layer { nearness: F64, height: F64, start: Size }

pub type Sketch {
  pub readonly camera: Camera,
  pub readonly shapes: List<Shape> = [],
  layers: List<Layer> = [],
}

pub fn Sketch.new(camera: Camera) -> Sketch { Sketch { camera } }

// What's drawn next stands in this square, at this height.
pub fn Sketch.move_to(edit self, square: Square, height: F64) {
  nearness = middle_of(square, 0).dot(@camera.toward_eye)
  @layers.push(Layer { nearness, height, start: @shapes.size })
}

// What's drawn next is in front of the whole model, and of whatever is there with a lower `height`.
pub fn Sketch.move_to_front(edit self, height: F64 = 0.0) {
  @layers.push(Layer { nearness: F64.infinity(), height, start: @shapes.size })
}

pub fn Sketch.add(edit self, take shape: Shape) { @shapes.push(shape) }

// A patch of plain color, which shows from either side.
pub fn Sketch.patch(edit self, corners: [Point], color: Color) {
  @add(:polygon(@projected(corners), color))
}

// One side of a solid, lit by the sun. Its corners go counterclockwise as seen from outside.
pub fn Sketch.face(edit self, corners: [Point], color: Color) {
  outward = corners[2].minus(corners[0]).cross(corners[corners.size - 1].minus(corners[1]))
  if outward.dot(@camera.toward_eye) <= 0.0 { return }
  darkness = 0.4 * (0.76 - outward.unit().dot(sun))
  @patch(corners, color.mixed(shade, darkness))
}

// The width of lines and the radius of a ball are measured in squares.
pub fn Sketch.lines(edit self, paths: [List<Point>], width: F64, color: Color) {
  @add(:lines(paths.map(path => @projected(path)), width * @camera.scale, color))
}

pub fn Sketch.line(edit self, path: [Point], width: F64, color: Color) {
  @add(:lines([@projected(path)], width * @camera.scale, color))
}

pub fn Sketch.ball(edit self, middle: Point, radius: F64, color: Color) {
  @add(:disc(@camera.project(middle), radius * @camera.scale, color))
}

// A character or two on a colored lozenge, which is the same size at any zoom.
pub fn Sketch.tag(edit self, middle: Pixel, text: Str, color: Color) {
  reach = 3.0 * F64(text.char_count() - 1) + 0.5
  ends = [middle.shifted(-reach, 0.0), middle.shifted(reach, 0.0)]
  @add(:lines([ends], 16.0, cream))
  @add(:lines([ends], 13.5, color))
  @add(:label(middle.shifted(0.0, 0.5), text, 11.0, cream))
}

fn Sketch.projected(self, points: [Point]) -> List<Pixel> {
  points.map(place => @camera.project(place))
}

// The positions of the shapes, from the farthest to the nearest.
pub fn Sketch.painting_order(self) -> List<Size> {
  var layers = List.filled_by(@layers.size, i => i)
  layers.sort_by(i => (@layers[i].nearness, @layers[i].height))
  var order = List<Size>()
  for i in layers {
    end = @layers.get(i + 1)?.start else @shapes.size
    for position in @layers[i].start..end { order.push(position) }
  }

  order
}
