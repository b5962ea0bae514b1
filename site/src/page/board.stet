// The canvas, and the gestures that turn it.
import browser
import extra/gestures
import ../rules/game { Side }
import ../scene/scene { Scene }
import ../scene/space { point }
import ../scene/viewpoint { Viewpoint }
import ./painter { paint }
import ./state

var viewpoint = Viewpoint {}
var pointers = gestures.Pointers.new()

fn animate(canvas: HTMLCanvasElement) {
  var last_frame = await Window.next_frame()
  loop {
    now = await Window.next_frame()
    state.advance_playhead((now - last_frame) / 1000.0)
    last_frame = now
    gorge = state.race.game.gorge
    (width, height) = (F64(canvas.client_width), F64(canvas.client_height))
    runs = Side.all.map(side => state.playhead.run(state.race, side))
    scene = Scene { gorge, runs, seconds: now / 1000.0 }
    paint(canvas, scene.sketch(@viewpoint.camera(gorge, point(3.0, 3.0, 0.0), width, height)))
  }
}

pub view Board() {
  <canvas
    role="img"
    aria-label="The gorge"
    on.mount={await animate(element)}
    on.pointerdown={@pointers.press(event)}
    on.pointermove={
      if @pointers.move(event) is some(motion) {
        @viewpoint.follow(motion.dx, motion.dy, motion.scale)
      }
    }
    on.pointerup={@pointers.lift(event)}
    on.pointercancel={@pointers.cancel(event)}
    on.wheel.prevent={@viewpoint.follow(0.0, 0.0, gestures.wheel(event, always_zooms: true).scale)}
  ></canvas>
}
