// The canvas, and the loop that paints it.
import browser
import ./paint/backdrop
import ./paint/brush { Brush, begin_frame }
import ./paint/passes
import ./paint/tools { draw_launcher }
import ./paint/dust
import ./survey

fn animate(canvas: HTMLCanvasElement) {
  pen = canvas.get_context("2d") else return
  texture = dust.make_texture(survey.current.id())
  loop {
    seconds = await Window.next_frame() / 1000.0
    frame = begin_frame(pen)
    backdrop.draw_stars(frame, seconds)
    dust.draw(frame, texture, seconds)
    backdrop.draw_rim(frame)
    draw_launcher(frame, survey.aim)
    draw_evidence(frame)
  }
}

fn draw_evidence(frame: Brush) {
  for pass in survey.readings {
    passes.draw_marks(frame, pass, survey.chosen_pass == pass.number)
  }

  for voyage in survey.voyages {
    passes.draw_voyage(frame, survey.readings[voyage.number - 1], voyage.days)
  }
}

pub view Sky() {
  <canvas role="img" aria-label="The dust cloud" on.mount={await animate(element)}></canvas>
}
