// The canvas, and the loop that paints it.
import browser
import ./paint/frame { Frame }
import ./paint/scene { Painter, Setup }
import ./play

fn animate(canvas: HTMLCanvasElement) {
  pen = canvas.get_context("2d") else return
  var painter: Painter? = none
  loop {
    now = await Window.next_frame()
    frame = Frame { width: F64(canvas.client_width), height: F64(canvas.client_height) }
    if min(frame.width, frame.height) < 100.0 { continue }
    setup = Setup { frame, pixel_ratio: window.device_pixel_ratio, address: play.address }
    if painter?.setup != setup { painter = Painter(pen, setup, play.game) }
    if edit painter is some(it) { it.paint(play.game, F64(play.hour), now / 1000.0) }
  }
}

pub view Stage() {
  <canvas role="img" aria-label="The slope" on.mount={await animate(element)}></canvas>
}
