// The tundra from above, in layers.
import browser
import ../rules/life { Life }
import ../rules/sun
import ../rules/tundra { Tundra }
import ../rules/vector { Vector }
import ./boulders
import ./brush { Pen, look_through, new_sheet }
import ./camera { Camera }
import ./flowers { Flower }
import ./ground { Turf }
import ./guide { Bite }
import ./light
import ./trails
import ./weather
import ./willows
import ./woolly { Woolly }

// What's made once for each island, and only for show.
pub data Scenery { turf: Turf, flowers: List<Flower>, light_sheet: Pen }

pub fn Scenery.new(tundra: Tundra) -> Scenery {
  Scenery {
    turf: Turf(tundra.land),
    flowers: flowers.sow(tundra),
    light_sheet: new_sheet(light.sheet_size, light.sheet_size),
  }
}

pub data Scene { camera: Camera, scenery: read Scenery, life: read Life, seconds: F64 }

pub fn Scene.draw_summer(
  self,
  pen: Pen,
  caterpillar: Woolly,
  bites: [Bite],
  has_sundial: Bool = false,
) {
  summer = @life.summer
  pen.save()
  look_through(pen, @camera)
  @draw_landscape(pen)
  if has_sundial {
    guide.draw_sundial(pen, caterpillar.middle(), 72.0 * caterpillar.size, summer, @life.tundra)
  }

  caterpillar.draw(pen, Vector.toward(sun.bearing(summer.tick)))
  guide.draw_crumbs(pen, bites, summer)
  pen.restore()
  light.draw_glare(pen, @camera.screen, summer.tick)
  weather.draw_snowfall(pen, @camera.screen, weather.nearness_of_frost(summer.tick), @seconds)
}

fn Scene.draw_landscape(self, pen: Pen) {
  tundra = @life.tundra
  land = tundra.land
  tick = @life.summer.tick
  ground.draw_turf(pen, @camera, @scenery.turf, tick)
  ground.draw_contours(pen, @camera, land)
  ground.draw_water(pen, @camera, land, @seconds)
  weather.draw_dusting(pen, @camera, land, tick)
  flowers.draw(pen, @camera, @scenery.flowers, tick, @seconds)
  willows.draw_branches(pen, @camera, tundra.willows)
  willows.draw_leaves(pen, @camera, tundra, @life.summer, @seconds)
  ground.draw_snow(pen, @camera, land, tick)
  trails.draw_faint(pen, @life.summer.trail(), "rgb(70 45 25 / 0.2)")
  light.draw_relief(pen, @camera, @scenery.light_sheet, land, tick)
  boulders.draw(pen, @camera, tundra.boulders, sun.bearing(tick))
}
