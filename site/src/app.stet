import browser
import ./paint/camera { Camera, usual_zoom }
import ./paint/scene { Scene, Scenery }
import ./rules/life { Life }
import ./rules/tundra { Tundra }
import ./rules/vector { Vector }

var life = Life(Tundra(7))

fn draw(canvas: HTMLCanvasElement) {
  pen = canvas.get_context("2d") else return
  screen = Vector { x: 1280.0, y: 800.0 }
  camera = Camera { center: @life.summer.caterpillar.place, zoom: usual_zoom(screen), screen }
  scenery = Scenery(@life.tundra)
  Scene { camera, scenery, tundra: @life.tundra, summer: @life.summer, seconds: 0.0 }.draw(pen)
}

view Page() {
  <canvas
    width="1280"
    height="800"
    role="img"
    aria-label="The tundra"
    on.mount={draw(element)}
  ></canvas>
}
