// The tundra from above, in layers.
import browser
import ../rules/calendar { Tick }
import ../rules/life { Life }
import ../rules/summer { Bite }
import ../rules/sun
import ../rules/tundra { Tundra }
import ../rules/vector { Vector, ease }
import ./boulders
import ./brush { Pen, look_through, new_sheet }
import ./camera { Camera, usual_zoom }
import ./flowers { Flower }
import ./ground { Turf }
import ./guide
import ./light
import ./trails
import ./weather
import ./willows
import ./woolly { Woolly }

// What's made once for each island, and only for show.
pub data Scenery { turf: Turf, flowers: List<Flower>, light_sheet: Pen }

pub fn Scenery.new(tundra: Tundra) -> Scenery {
  Scenery {
    turf: Turf(tundra.land),
    flowers: flowers.sow(tundra),
    // The light is painted afresh for each frame.
    light_sheet: new_sheet(light.sheet_size, light.sheet_size, _ => {}),
  }
}

pub data Scene { camera: Camera, scenery: read Scenery, life: read Life, seconds: F64 }

pub fn Scene.draw_summer(
  self,
  pen: Pen,
  caterpillar: Woolly,
  bites: [Bite],
  has_sundial: Bool = false,
) {
  summer = @life.summer
  pen.save()
  look_through(pen, @camera)
  @draw_landscape(pen, summer.tick)
  if has_sundial {
    guide.draw_sundial(pen, caterpillar.middle(), 72.0 * caterpillar.size, summer, @life.tundra)
  }

  caterpillar.draw(pen, Vector.toward(sun.bearing(summer.tick)))
  guide.draw_crumbs(pen, bites, summer)
  guide.draw_gifts(pen, bites, summer)
  pen.restore()
  light.draw_glare(pen, @camera.screen, summer.tick)
  weather.draw_snowfall(pen, @camera.screen, weather.nearness_of_frost(summer.tick), @seconds)
}

// Fine detail fades from a distance, where it would be slow to draw and too small to see.
fn Scene.draw_if_close(self, pen: Pen, draw: fn()) {
  opacity = ease(0.55, 0.8, @camera.zoom / usual_zoom(@camera.screen))
  if opacity == 0.0 { return }
  pen.global_alpha = opacity
  draw()
  pen.global_alpha = 1
}

pub fn Scene.draw_landscape(self, pen: Pen, tick: Tick) {
  tundra = @life.tundra
  land = tundra.land
  ground.draw_turf(pen, @camera, @scenery.turf, tick)
  @draw_if_close(pen, () => ground.draw_contours(pen, @camera, land))
  ground.draw_water(pen, @camera, land, @seconds)
  weather.draw_dusting(pen, @camera, land, tick)
  @draw_if_close(pen, () => flowers.draw(pen, @camera, @scenery.flowers, tick, @seconds))
  willows.draw_branches(pen, @camera, tundra.willows)
  willows.draw_leaves(pen, @camera, tundra, @life.summer, @seconds)
  ground.draw_snow(pen, @camera, land, tick)
  ground.draw_ice(pen, @camera, land)
  trails.draw_faint(pen, @life.summer.trail(), "rgb(70 45 25 / 0.2)")
  light.draw_relief(pen, @camera, @scenery.light_sheet, land, tick)
  boulders.draw(pen, @camera, tundra.boulders, sun.bearing(tick))
}
