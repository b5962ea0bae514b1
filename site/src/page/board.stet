// The canvas, and the gestures that turn it.
import browser
import extra/gestures
import ../rules/track { Move }
import ../scene/camera { Camera, Pixel }
import ../scene/markers { marker_at }
import ../scene/scene { Scene }
import ./demo
import ./lookout
import ./painter { paint }
import ./presses
import ./staging
import ./state

// While only the smoke and the water are moving, this many pictures a second are enough.
const idle_rate = 20.0

var pointers = gestures.Pointers.new()

fn animate(canvas: HTMLCanvasElement) {
  var last_frame: F64? = none
  var painted: (Scene, Camera)? = none
  loop {
    now = await Window.next_frame() / 1000.0
    seconds = now - (last_frame else now)
    last_frame = now

    // For someone who asks for less motion, the camera cuts to its place and the scenery is still.
    is_calm = Window.matches_media("(prefers-reduced-motion: reduce)")
    if state.is_in_lobby {
      demo.advance(if is_calm { 0.0 } else { seconds })
    }

    state.advance_playhead(seconds)
    lookout.glide(staging.subject(), if is_calm { 10.0 } else { seconds })

    scene = staging.scene(if is_calm { 0.0 } else { (now * idle_rate).floor() / idle_rate })
    camera = lookout.camera(scene.gorge, F64(canvas.client_width), F64(canvas.client_height))
    if painted == (scene, camera) { continue }
    paint(canvas, scene.sketch(camera))
    painted = (scene, camera)
  }
}

fn move_under(event: PointerEvent) -> Move? {
  camera = lookout.camera(state.race.game.gorge, event.width, event.height)
  marker_at(camera, staging.offers, Pixel { x: event.x, y: event.y })
}

fn press_pointer(event: PointerEvent) {
  @pointers.press(event)
  presses.down_on_the_board(move_under(event), event)
}

fn move_pointer(event: PointerEvent) {
  if @pointers.move(event) is some(motion) { lookout.follow(motion.dx, motion.dy, motion.scale) }
  if @pointers.count() == 0 { state.consider(move_under(event)) }
}

fn lift_pointer(event: PointerEvent) {
  is_tap = @pointers.lift(event)
  if not is_tap {
    presses.was_a_drag()
  } else if event.button == 0 and move_under(event) is some(move) and presses.allows_marker(move) {
    state.lay(move)
  }
}

pub view Board() {
  <canvas
    role="img"
    aria-label="A model of the gorge, with a red train and a blue one"
    class.pointing={state.considered is not none}
    on.mount={await animate(element)}
    on.pointerdown={press_pointer(event)}
    on.pointermove={move_pointer(event)}
    on.pointerup={lift_pointer(event)}
    on.pointerleave={state.consider(none)}
    on.pointercancel={@pointers.cancel(event)}
    on.wheel.prevent={lookout.follow(0.0, 0.0, gestures.wheel(event, always_zooms: true).scale)}
  ></canvas>
}
