// Where the camera wants to be in each phase of the game, and how it gets there.
import ./game
import ./paint/camera { Camera, usual_zoom }
import ./rules/flight { unfolding_seconds }
import ./rules/vector { Vector }

pub fn wanted_camera(screen: Vector) -> Camera {
  usual = Camera { center: game.drawn_place, zoom: usual_zoom(screen), screen }
  match game.phase {
    :title => usual.zoomed(1.35).beside_card()
    :playing | :paused => looking_ahead(usual)
    :freezing | :winter => usual.zoomed(1.8)
    :flight if game.phase_seconds < unfolding_seconds => usual.zoomed(1.8)
    :flight => following_moth(usual)
    :ending => camera.framing(game.moth_flight.route.map(point => point.place), screen)
  }
}

// The camera as a frame begins. A held press is aimed through it, so it cuts straight back after a
// take-back, where gliding would steer the caterpillar astray.
pub fn after_any_cut(camera: Camera, screen: Vector) -> Camera {
  if game.has_just_taken_back { wanted_camera(screen) } else { camera }
}

// The camera once a frame's time has passed. It waits out a pause, so a held press keeps its aim.
pub fn after_gliding(camera: Camera, screen: Vector, seconds: F64) -> Camera {
  camera.eased_toward(wanted_camera(screen), if game.phase == :paused { 0.0 } else { seconds })
}

fn looking_ahead(usual: Camera) -> Camera {
  Camera { ..usual, center: usual.center + game.life.summer.caterpillar.rolling * 0.35 }
}

// The moth darts about, so the camera follows the middle of the last few seconds and the next.
fn following_moth(usual: Camera) -> Camera {
  var sum = Vector {}
  for step in -4..=6 {
    sum += game.moth_flight.place(game.phase_seconds + 0.2 * F64(step)) else usual.center
  }

  Camera { ..usual.zoomed(0.5), center: sum / 11.0 }
}
