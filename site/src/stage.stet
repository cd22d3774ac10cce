// The canvas that fills the window, and the loop that moves and draws each frame.
import browser
import ./framing
import ./game
import ./input
import ./paint/brush { Pen, hex }
import ./paint/camera { Camera }
import ./paint/flyover
import ./paint/scene { Scene, Scenery }
import ./paint/winter
import ./paint/woolly { Woolly }
import ./rules/calendar
import ./rules/vector { Vector, ease }

// A long gap between frames counts as this much, so that a stall doesn't use up the summer.
const longest_frame_seconds = 0.25

// A canvas with more pixels than this is slow to paint.
const most_pixels = 3_000_000.0

// A finger is held here for a long time. So it opens no menu, and it makes no click as it lifts,
// which would press whatever a pause had put under it.
pub view Stage() {
  <canvas
    id="stage"
    role="img"
    aria-label="The tundra"
    on.mount={await animate(element)}
    on.pointerdown={input.pointer_down(event)}
    on.pointermove={input.pointer_move(event)}
    on.touchend.prevent={}
    on.contextmenu.prevent={}
  ></canvas>
}

fn animate(canvas: HTMLCanvasElement) {
  pen = canvas.get_context("2d", alpha: false) else return
  scenery = Scenery(game.life.tundra)

  // This stills the snowfall, the breeze and the aurora, which only move for show.
  is_calm = Window.matches_media("(prefers-reduced-motion: reduce)")
  var camera = framing.wanted_camera(fit(pen))
  var last_frame = await Window.next_frame()
  loop {
    now = await Window.next_frame()
    seconds = min((now - last_frame) / 1000.0, longest_frame_seconds)
    last_frame = now

    screen = fit(pen)
    camera = framing.after_any_cut(camera, screen)
    game.pass_time(seconds, input.controls(camera, game.drawn_place))
    camera = framing.after_gliding(camera, screen, seconds)
    draw(pen, camera, scenery, if is_calm { 0.0 } else { now / 1000.0 })
  }
}

// Matches the canvas to the screen's pixels, and returns its size on the page.
fn fit(pen: Pen) -> Vector {
  canvas = pen.canvas
  size = Vector { x: F64(max(canvas.client_width, 1)), y: F64(max(canvas.client_height, 1)) }
  sharpness = min(window.device_pixel_ratio, (most_pixels / (size.x * size.y)).sqrt())
  (width, height) = ((size.x * sharpness).to_int_clamped(1), (size.y * sharpness).to_int_clamped(1))
  if canvas.width != width { canvas.width = width }
  if canvas.height != height { canvas.height = height }
  pen.set_transform(sharpness, 0, 0, sharpness, 0, 0)
  size
}

fn draw(pen: Pen, camera: Camera, scenery: Scenery, seconds: F64) {
  scene = Scene { camera, scenery, life: game.life, seconds }
  match game.phase {
    :title | :freezing => scene.draw_summer(pen, caterpillar(), game.bites)
    :playing | :paused => scene.draw_summer(pen, caterpillar(), game.bites, has_sundial: true)
    :winter => winter.draw(pen, camera.screen, game.life, game.phase_seconds, seconds)
    :flight => flyover.draw(pen, scene, game.moth_flight, game.phase_seconds)
    :ending => flyover.draw(pen, scene, game.moth_flight, game.moth_flight.seconds())
  }

  draw_whiteout(pen, camera.screen)
}

fn caterpillar() -> Woolly {
  size = woolly.size_after(game.life.summer.moults)
  Woolly { body: game.life.summer.caterpillar, place: game.drawn_place, size, frost: game.frost }
}

// A blizzard hides each change between summer and winter. A take-back doesn't bring it back.
fn draw_whiteout(pen: Pen, screen: Vector) {
  summer = game.life.summer
  opacity = match game.phase {
    :freezing => game.frost.powi(2)
    :winter | :flight => ease(0.9, 0.0, game.phase_seconds)
    :playing if not game.life.seasons.is_empty() and not summer.has_taken_back =>
      ease(0.7, 0.0, calendar.days(summer.tick) - F64(summer.thaw))
    else => 0.0
  }

  if opacity == 0.0 { return }
  pen.fill_style = hex(0xdce8f8).css(opacity: opacity)
  pen.fill_rect(0, 0, screen.x, screen.y)
}
