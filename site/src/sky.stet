// The canvas, and the loop that paints it.
import browser
import ./paint/backdrop
import ./paint/brush { begin_frame }
import ./paint/dust
import ./survey

fn animate(canvas: HTMLCanvasElement) {
  pen = canvas.get_context("2d") else return
  texture = dust.make_texture(survey.current.id())
  loop {
    seconds = await Window.next_frame() / 1000.0
    frame = begin_frame(pen)
    backdrop.draw_stars(frame, seconds)
    dust.draw(frame, texture, seconds)
    backdrop.draw_rim(frame)
  }
}

pub view Sky() {
  <canvas role="img" aria-label="The dust cloud" on.mount={await animate(element)}></canvas>
}
