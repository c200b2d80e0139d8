// The canvas, and the loop that paints it.
import browser
import ../picture/brush { Brush }
import ../picture/motion { Motion }
import ../picture/scene
import ../state/game
import ../state/looking

pub view Canvas() {
  <canvas
    role="img"
    aria-label={
      if looking.is_under { "The history under the bog" } else { "A bog, with a house beyond it" }
    }
    on.mount={await animate(element)}
  ></canvas>
}

fn animate(canvas: HTMLCanvasElement) {
  pen = canvas.get_context("2d") else return
  var motion = Motion.at_rest(game.walk)
  var last_frame = await Window.next_frame()
  picture = document.query_selector("div#picture") else panic("the stage always has one")
  loop {
    now = await Window.next_frame()
    motion.advance(game.walk, (now - last_frame) / 1000.0, looking.is_under)
    last_frame = now

    // For someone who asks for less motion, time stands still, and the rings show each tremor.
    is_still = Window.matches_media("(prefers-reduced-motion: reduce)")
    if is_still { motion = Motion.at_rest(game.walk, looking.is_under) }
    time = if is_still { 0.0 } else { now / 1000.0 }

    // On a short phone the picture is taller than the canvas, and loses the top of its sky.
    (width, shown) = fit(canvas, pen)
    height = F64(picture.client_height)
    pen.translate(0, shown - height)
    scene.paint(
      Brush { pen, width, height, time, dusk: motion.dusk },
      game.walk,
      motion,
      looking.in_view,
    )
  }
}

// Gives the canvas a pixel for each of the screen's, and returns its size in CSS pixels.
fn fit(canvas: HTMLCanvasElement, pen: CanvasRenderingContext2D) -> (F64, F64) {
  (width, height) = (F64(canvas.client_width), F64(canvas.client_height))
  density = min(window.device_pixel_ratio, 2.0)
  (across, down) = ((width * density).to_int_clamped(1), (height * density).to_int_clamped(1))
  if canvas.width != across or canvas.height != down {
    canvas.width = across
    canvas.height = down
  }

  pen.set_transform(density, 0, 0, density, 0, 0)
  pen.line_cap = :round
  pen.line_join = :round
  (width, height)
}
