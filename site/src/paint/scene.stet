// The tundra from above, in layers.
import browser
import ../rules/summer { Summer }
import ../rules/sun
import ../rules/tundra { Tundra }
import ../rules/vector { Vector }
import ./boulders
import ./camera { Camera }
import ./flowers { Flower }
import ./ground { Turf }
import ./light
import ./brush { Pen, look_through, new_sheet }
import ./willows
import ./woolly { Woolly }

// What's made once for each island, and only for show.
pub data Scenery { turf: Turf, flowers: List<Flower>, light_sheet: Pen }

pub fn Scenery.new(tundra: Tundra) -> Scenery {
  Scenery {
    turf: Turf(tundra.land),
    flowers: flowers.sow(tundra),
    light_sheet: new_sheet(light.sheet_size, light.sheet_size),
  }
}

pub data Scene {
  camera: Camera,
  scenery: read Scenery,
  tundra: read Tundra,
  summer: read Summer,
  seconds: F64,
}

pub fn Scene.draw(self, pen: Pen, caterpillar: Woolly) {
  pen.save()
  pen.line_cap = :round
  pen.line_join = :round
  look_through(pen, @camera)
  @draw_landscape(pen)
  caterpillar.draw(pen, Vector.toward(sun.bearing(@summer.tick)))
  pen.restore()
  light.draw_glare(pen, @camera.screen, @summer.tick)
}

fn Scene.draw_landscape(self, pen: Pen) {
  (land, tick) = (@tundra.land, @summer.tick)
  ground.draw_turf(pen, @camera, @scenery.turf, tick)
  ground.draw_contours(pen, @camera, land)
  ground.draw_water(pen, @camera, land, @seconds)
  flowers.draw(pen, @camera, @scenery.flowers, tick, @seconds)
  willows.draw_branches(pen, @camera, @tundra.willows)
  willows.draw_leaves(pen, @camera, @tundra, @summer, @seconds)
  ground.draw_snow(pen, @camera, land, tick)
  light.draw_relief(pen, @camera, @scenery.light_sheet, land, tick)
  boulders.draw(pen, @camera, @tundra.boulders, sun.bearing(tick))
}
