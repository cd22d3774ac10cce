// Turns keys, a mouse or a finger into the caterpillar's controls.
import ./paint/camera { Camera }
import ./rules/caterpillar { Controls, Steering }
import ./rules/presses { Presses }
import ./rules/vector { Vector }

// A press this near its head, in map units, turns the caterpillar without moving it.
pub const turning_circle = 70.0

type Move = forward | left | right | curl

// These are physical keys, so the letters keep their shape on any keyboard.
table move_for(code: Str) -> Move? {
  "ArrowUp" or "KeyW"              => some(:forward)
  "ArrowLeft" or "KeyA"            => some(:left)
  "ArrowRight" or "KeyD"           => some(:right)
  "ArrowDown" or "KeyS" or "Space" => some(:curl)
  else                             => none
}

// What the player is holding down.
pub type Held {
  keys: Set<Text> = Set(),
  on_stage: Presses = Presses(),
  on_curl_button: Presses = Presses(),
  // After a take-back, or leaving the window, a curl key only counts if it's been pressed anew.
  pressed_anew: Set<Text>? = none,
}

pub var held = Held {}

fn note_if_fresh(event: KeyEvent) {
  if not event.repeat and edit @held.pressed_anew is some(codes) { codes.add(event.code) }
}

fn counts_as_let_go(code: Str) -> Bool {
  move_for(code) == some(:curl) and @held.pressed_anew is some(codes) and not codes.has(code)
}

pub fn key_down(event: KeyEvent) {
  note_if_fresh(event)
  if move_for(event.code) is none or event.ctrl or event.meta or event.alt { return }
  event.prevent_default()
  if not counts_as_let_go(event.code) { @held.keys.add(event.code) }
}

pub fn key_up(event: KeyEvent) { @held.keys.swap_remove(event.code) }

// A key may still be down from before a card or a dialog came up, as Space is from a last roll, and
// mustn't press its button or close it.
pub fn ignore_if_held_over(event: KeyEvent) {
  note_if_fresh(event)
  if event.repeat and event.key is " " | "Escape" { event.prevent_default() }
}

fn pixel_of(event: PointerEvent) -> Vector { Vector { x: event.x, y: event.y } }

pub fn pointer_down(event: PointerEvent) {
  if event.button == 0 { @held.on_stage.press(event.id, pixel_of(event)) }
}

pub fn pointer_move(event: PointerEvent) { @held.on_stage.move(event.id, pixel_of(event)) }

pub fn pointer_up(event: PointerEvent) {
  @held.on_stage.lift(event.id)
  @held.on_curl_button.lift(event.id)
}

pub fn press_curl_button(event: PointerEvent) {
  @held.on_curl_button.press(event.id, pixel_of(event))
}

// The mouse lets go by moving off. A pointerleave won't do, since a pause's dialog causes one too.
pub fn slide_on_curl_button(event: PointerEvent) {
  is_over = 0.0 <= event.x <= event.width and 0.0 <= event.y <= event.height
  if not is_over and not event.touch and not event.pen { @held.on_curl_button.lift(event.id) }
}

pub fn let_go_of_curl() {
  @held.keys.retain(code => move_for(code) != some(:curl))
  @held.pressed_anew = Set<Text>()
  @held.on_curl_button = Presses()
}

pub fn release_all() { @held = Held { pressed_anew: @held.pressed_anew } }

fn is_held(move: Move) -> Bool { @held.keys.any(code => move_for(code) == some(move)) }

pub fn controls(camera: Camera, head: Vector) -> Controls {
  if is_held(:curl) or @held.on_curl_button.latest() is not none {
    return Controls { posture: :curled }
  }

  if @held.on_stage.latest() is some(pixel) {
    target = camera.to_map(pixel)
    is_near = target.distance_to(head) < turning_circle
    return Controls {
      steering: :toward(target),
      posture: if is_near { :resting } else { :crawling },
    }
  }

  Controls {
    steering: steering(is_held(:left), is_held(:right)),
    posture: if is_held(:forward) { :crawling } else { :resting },
  }
}

table steering(left: Bool, right: Bool) -> Steering {
  true  | false => :left
  false | true  => :right
  _     | _     => :straight
}
