// A browser makes a click only of a finger that's alone on the screen, so the other taps are heard
// here. These are touch events, since there are no pointer events while another finger scrolls.
import browser
import ./rules/vector { Vector }

// A finger that lifts this many pixels from where it landed has slid off, and not tapped.
const longest_slip = 30.0

// Where each finger has landed since the screen was last bare.
var landings = Map<Int, Vector>()

pub fn note_landing(handle: EventHandle) {
  event = browser.event_of(handle)?.as<TouchEvent>() else return
  if event.touches.size == event.changed_touches.size { @landings.clear() }
  for finger in event.changed_touches { @landings[finger.identifier] = place_of(finger) }
}

fn place_of(finger: Touch) -> Vector { Vector { x: finger.screen_x, y: finger.screen_y } }

// A button calls this at a touchend, with what its click does.
pub fn if_no_click_comes(handle: EventHandle, act: fn()) {
  event = browser.event_of(handle)?.as<TouchEvent>() else return
  if @landings.size < 2 { return }

  // A browser that did make a click would act twice, or press what has come up under the finger.
  if event.cancelable { event.prevent_default() }
  for finger in event.changed_touches {
    landing = @landings.get(finger.identifier) else continue
    if finger.target == event.target and landing.distance_to(place_of(finger)) < longest_slip {
      act()
    }
  }
}
