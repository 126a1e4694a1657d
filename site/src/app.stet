import browser
import ./draw/print { Print }

fn show(canvas: HTMLCanvasElement) {
  pen = canvas.get_context("2d") else return
  pen.draw_image(Print().sheet.canvas, 0, 0, 2400, 1200)
}

view Page() {
  <canvas
    width="2400"
    height="1200"
    role="img"
    aria-label="The cloth"
    on.mount={show(element)}
  ></canvas>
}
