// Where the camera is, where it's going, and the buttons that send it there.
import icons { Icon }
import math { pi }
import ../rules/gorge { Gorge }
import ../scene/camera { Camera }
import ../scene/space { Point, point, settle }
import ../scene/viewpoint { Viewpoint }
import ./state

pub var goal = Viewpoint {}
var current = Viewpoint {}
var subject = point(3.0, 3.0, 0.0)

live is_close = @goal.zoom > 0.5
live is_racing = not state.is_in_lobby and not state.race.is_over()

// The camera moves in for a race, and draws back when it's over.
task frame_the_race {
  restart on @is_racing

  zoom(@is_racing)
}

pub fn camera(gorge: Gorge, width: F64, height: F64) -> Camera {
  @current.camera(gorge, @subject, width, height)
}

pub fn glide(toward: Point, seconds: F64) {
  @current = @current.toward(@goal, 1.0 - (-10.0 * seconds).exp())
  share = 1.0 - (-3.5 * seconds).exp()
  @subject = point(
    settle(@subject.x, toward.x, share),
    settle(@subject.y, toward.y, share),
    settle(@subject.z, toward.z, share),
  )
}

pub fn follow(dx: F64, dy: F64, spread: F64) { @goal.follow(dx, dy, spread) }
pub fn turn(eighths: F64) { @goal.yaw += eighths * pi / 4.0 }

// Each step is like a short drag, or a small pinch.
pub fn tilt(steps: F64) { follow(0.0, 40.0 * steps, 1.0) }
pub fn approach(steps: F64) { follow(0.0, 0.0, (0.2 * steps).exp()) }

fn zoom(is_in: Bool) {
  @goal.zoom = if is_in { 1.0 } else { 0.0 }
}

pub fn toggle_zoom() { zoom(not @is_close) }

pub view ViewButtons() {
  live zoom_label = if @is_close { "See the whole gorge" } else { "Follow the engine" }

  <button
    class="icon"
    aria-label="Turn the board left"
    data-tip="Turn the board left"
    on.click={turn(1.0)}
  >
    <Icon name={icons.rotate_cw}/>
  </button>
  <button
    class="icon"
    aria-label="Turn the board right"
    data-tip="Turn the board right"
    on.click={turn(-1.0)}
  >
    <Icon name={icons.rotate_ccw}/>
  </button>

  // Its words change, so presses.stet needs another name to know it by.
  <button
    data-control="zoom"
    class="icon"
    aria-label={@zoom_label}
    data-tip={@zoom_label}
    on.click={toggle_zoom()}
  >
    <Icon name={if @is_close { icons.zoom_out } else { icons.zoom_in }}/>
  </button>
}
