// The canvas, in two layers, so that the scenery is painted only when the level changes.
import browser
import ./picture/point
import ./picture/scenery
import ./picture/shapes { Pen }
import ./workshop

const pixels_across = 1920
const pixels_down = 1080

fn pen_for(canvas: HTMLCanvasElement) -> Pen? {
  pen = try canvas.get_context("2d")
  scale = F64(pixels_across) / point.width
  pen.scale(scale, scale)
  pen
}

fn paint_scenery(canvas: HTMLCanvasElement) {
  if pen_for(canvas) is some(pen) { scenery.draw(pen, workshop.level.canyon) }
}

pub view Stage() {
  <div class="stage">
    <canvas
      key={workshop.level_index}
      width={pixels_across}
      height={pixels_down}
      aria-hidden="true"
      on.mount={paint_scenery(element)}
    ></canvas>
    <p class="limit">"Shells crack above " <strong>"{workshop.level.canyon.limit} g"</strong></p>
  </div>
}
