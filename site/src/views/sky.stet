// The canvas, and the loop that paints it.
import browser
import ../paint/brush { begin_frame }
import ../paint/dust
import ../paint/scene
import ../state/finale { prefers_stillness }
import ../state/gestures
import ../state/survey

fn animate(canvas: HTMLCanvasElement) {
  pen = canvas.get_context("2d") else return
  texture = dust.make_texture(survey.current.id())
  loop {
    now = await Window.next_frame()
    seconds = if prefers_stillness() { 0.0 } else { now / 1000.0 }
    scene.draw(begin_frame(pen), texture, seconds)
  }
}

pub view Sky() {
  <canvas
    role="img"
    aria-label="The dust cloud"
    style.cursor={gestures.cursor}
    on.pointerdown={gestures.press(event)}
    on.pointermove={gestures.move(event)}
    on.pointerup={gestures.release(event)}
    on.pointercancel={gestures.cancel()}
    on.mount={await animate(element)}
  ></canvas>
}
