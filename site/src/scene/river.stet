// The stream that cut the gorge. It's too shallow to stop a train.
import ../rules/gorge { Gorge }
import ../rules/track { Square }
import ./color { hex }
import ./land { snow }
import ./sketch { Sketch }
import ./space { Point, middle_of, noise, point }

const river_column = 2
const half_width = point(0.17, 0.0, 0.0)
const water = hex(0x7cc7d4)

pub fn draw_river(edit sketch: Sketch, gorge: Gorge, seconds: F64) {
  for y in 0..gorge.length {
    square = Square { x: river_column, y }
    bed = middle_of(square, gorge.height(square))
    course = List.filled_by(5, i => meander(bed.y + 0.58 - F64(i) * 0.29, bed.z))
    sketch.move_to(square, -0.5)
    draw_water(edit sketch, course)
    draw_streaks(edit sketch, course[0], course[4], 2, seconds * 0.3)

    below = square.toward(:south)
    pool = middle_of(below, if gorge.has(below) { gorge.height(below) } else { -2 })
    if pool.z < bed.z {
      sketch.move_to(below, -0.4)
      draw_fall(edit sketch, course[4], course[4].raised(pool.z - bed.z), seconds)
    }
  }
}

fn meander(y: F64, z: F64) -> Point { point(F64(river_column) + 0.17 * (y * 1.7).sin(), y, z) }

fn draw_water(edit sketch: Sketch, course: [Point]) {
  west_bank = course.map(it => it.minus(half_width))
  sketch.patch(west_bank + course.map(it => it.plus(half_width)).reversed(), water)
}

fn draw_fall(edit sketch: Sketch, lip: Point, foot: Point, seconds: F64) {
  draw_water(edit sketch, [lip, foot])
  draw_streaks(edit sketch, lip, foot, 7, seconds * 0.7)
  for i in -2..=2 {
    swell = (seconds * 5.0 + F64(i) * 2.1).sin()
    sketch.ball(foot.plus(half_width.times(F64(i) * 0.5)), 0.075 + 0.02 * swell, snow.faded(0.85))
  }
}

fn draw_streaks(edit sketch: Sketch, from: Point, to: Point, count: Size, flow: F64) {
  streaks = List.filled_by(count, i => {
    share = 0.85 * (flow + noise(i, from.square().y, 50)).floor_mod(1.0)
    aside = half_width.times(1.5 * (F64(i) + 0.5) / F64(count) - 0.75)
    [share, share + 0.15].map(it => from.toward(to, it).plus(aside))
  })

  sketch.lines(streaks, 0.025, snow.faded(0.7))
}
