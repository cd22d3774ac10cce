// Turns keys, a mouse or a finger into the caterpillar's controls.
import ./paint/camera { Camera }
import ./rules/caterpillar { Controls, Steering }
import ./rules/presses { Presses }
import ./rules/vector { Vector }

// A press this near its head, in map units, turns the caterpillar without moving it.
pub const turning_circle = 70.0

// These are physical keys, so the letters keep their shape on any keyboard.
table Move | codes: List<Text> {
  forward  | ["ArrowUp", "KeyW"]
  left     | ["ArrowLeft", "KeyA"]
  right    | ["ArrowRight", "KeyD"]
  curl     | ["ArrowDown", "KeyS", "Space"]
}

// What the player is holding down. A key is held from when it's pressed or repeats until it's let
// go, except that a stale key's repeats don't count. It's stale until it's pressed anew.
pub type Held {
  keys: Set<Text> = Set(),
  stale_keys: Set<Text> = Set(),
  on_stage: Presses = Presses(),
  on_curl_button: Presses = Presses(),
}

pub var held = Held {}

// Nothing is held as a screen comes up, but a stale key still hasn't been pressed anew.
pub fn start_screen() { @held = Held { stale_keys: @held.stale_keys } }

// These two make the curl keys stale, or one that's still down would begin a roll as it repeated.
pub fn let_go_of_curl() {
  @held.keys.retain(code => not Move.curl.codes.has(code))
  @held.stale_keys = Set.of(Move.curl.codes)
  @held.on_curl_button = Presses()
}

pub fn let_go_of_everything() { @held = Held { stale_keys: Set.of(Move.curl.codes) } }

pub fn key_down_in_play(event: KeyEvent) {
  if not event.repeat { @held.stale_keys.swap_remove(event.code) }
  is_a_move = Move.all.any(move => move.codes.has(event.code))
  if not is_a_move or event.ctrl or event.meta or event.alt { return }
  event.prevent_default()
  if not @held.stale_keys.has(event.code) { @held.keys.add(event.code) }
}

// A press on a card or a dialog holds nothing, but it's a press anew. A key that's still down from
// before, as Space is from a last roll, mustn't work a button or close the dialog.
pub fn key_down_outside_play(event: KeyEvent) {
  if not event.repeat {
    @held.stale_keys.swap_remove(event.code)
  } else if event.key is " " | "Escape" {
    event.prevent_default()
  }
}

pub fn key_up(event: KeyEvent) { @held.keys.swap_remove(event.code) }

fn pixel_of(event: PointerEvent) -> Vector { Vector { x: event.x, y: event.y } }

pub fn pointer_down(event: PointerEvent) {
  if event.button == 0 { @held.on_stage.press(event.id, pixel_of(event)) }
}

pub fn pointer_move(event: PointerEvent) { @held.on_stage.move(event.id, pixel_of(event)) }

pub fn pointer_up(event: PointerEvent) {
  @held.on_stage.lift(event.id)
  @held.on_curl_button.lift(event.id)
}

pub fn press_curl_button(event: PointerEvent) {
  @held.on_curl_button.press(event.id, pixel_of(event))
}

// The mouse lets go by moving off. A pointerleave won't do, since a pause's dialog causes one too.
pub fn slide_on_curl_button(event: PointerEvent) {
  is_over = 0.0 <= event.x <= event.width and 0.0 <= event.y <= event.height
  if not is_over and not event.touch and not event.pen { @held.on_curl_button.lift(event.id) }
}

fn is_held(move: Move) -> Bool { move.codes.any(code => @held.keys.has(code)) }

pub fn controls(camera: Camera, head: Vector) -> Controls {
  if is_held(:curl) or @held.on_curl_button.latest() is not none {
    return Controls { posture: :curled }
  }

  if @held.on_stage.latest() is some(pixel) {
    target = camera.to_map(pixel)
    is_near = target.distance_to(head) < turning_circle
    return Controls {
      steering: :toward(target),
      posture: if is_near { :resting } else { :crawling },
    }
  }

  Controls {
    steering: steering(is_held(:left), is_held(:right)),
    posture: if is_held(:forward) { :crawling } else { :resting },
  }
}

table steering(left: Bool, right: Bool) -> Steering {
  true  | false => :left
  false | true  => :right
  _     | _     => :straight
}
