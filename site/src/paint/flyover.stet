// The island at dusk, with the moth lighting up each trail that it flies over.
import browser
import ../rules/calendar { Tick, deepest_snow, first_tick_of, frost_tick, thaw_day }
import ../rules/flight { Flight, unfolding_seconds }
import ../rules/vector { blend, ease }
import ./brush { Pen, add_view, fill, hex, look_through }
import ./camera { usual_zoom }
import ./moth { Moth }
import ./scene { Scene }
import ./trails

// The time is counted from the start of the flight, and stands still once the moth has landed.
pub fn draw(pen: Pen, setting: Scene, journey: Flight, time: F64) {
  pen.save()
  look_through(pen, setting.camera)
  setting.draw_landscape(
    pen,
    melting(setting.life.summer.tick, ease(0.0, min(journey.seconds(), 14.0), time)),
  )
  draw_dusk(pen, setting, ease(unfolding_seconds - 1.0, unfolding_seconds + 2.0, time))
  for season in setting.life.seasons {
    trails.draw_faint(pen, season.trail, "rgb(255 245 220 / 0.16)")
  }

  trails.draw_lit(pen, journey.flown(time), 1.0 / setting.camera.zoom)
  moth_at(setting, journey, time).draw(pen)
  pen.restore()
}

// The last of the snow goes as it flies.
fn melting(thaw: Tick, share: F64) -> Tick {
  all_gone = first_tick_of(thaw_day(deepest_snow))
  blend(F64(thaw), F64(all_gone), share).to_int_clamped(0, frost_tick)
}

fn draw_dusk(pen: Pen, setting: Scene, darkness: F64) {
  pen.begin_path()
  add_view(pen, setting.camera)
  pen.global_composite_operation = :multiply
  fill(pen, hex(0xffffff).blend(hex(0x969cd6), darkness).css())
  pen.global_composite_operation = :source_over
}

fn moth_at(setting: Scene, journey: Flight, time: F64) -> Moth {
  cocoon = setting.life.summer.caterpillar.place
  aloft = max(min(time, journey.seconds() - 0.3), unfolding_seconds)
  course = (journey.place(aloft + 0.2) else cocoon) - (journey.place(aloft - 0.2) else cocoon)
  is_flying = unfolding_seconds < time < journey.seconds()
  (flutter, fanning) = ((38.0 * setting.seconds).sin(), (2.5 * setting.seconds).sin())
  beat = if is_flying { 0.7 + 0.3 * flutter } else { 0.85 + 0.15 * fanning }

  // It's drawn larger than life from a distance, so that it can still be seen.
  enlargement = (usual_zoom(setting.camera.screen) / setting.camera.zoom).sqrt()
  Moth {
    place: journey.place(time) else cocoon,
    heading: course.angle(),
    size: F64(flight.wingspan(setting.life.total_growth())) / 40.0 * enlargement,
    spread: ease(0.6, unfolding_seconds - 0.4, time) * beat,
  }
}
