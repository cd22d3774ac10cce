// Turns keys, a mouse or a finger into the caterpillar's controls.
import ./paint/camera { Camera }
import ./rules/caterpillar { Controls, Steering }
import ./rules/presses { Presses }
import ./rules/vector { Vector }

// A press this near its head, in map units, turns the caterpillar without moving it.
pub const turning_circle = 70.0

type Move = forward | left | right | curl

// These are physical keys, so the letters keep their shape on any keyboard.
table move_for(code: Str) -> Move? {
  "ArrowUp" or "KeyW"              => some(:forward)
  "ArrowLeft" or "KeyA"            => some(:left)
  "ArrowRight" or "KeyD"           => some(:right)
  "ArrowDown" or "KeyS" or "Space" => some(:curl)
  else                             => none
}

var held_keys = Set<Text>()
var on_stage = Presses()
var on_curl_button = Presses()

// Once a roll has been taken back, a curl key only counts if it's been pressed anew since then.
var pressed_anew: Set<Text>? = none

// All of that, for claims to speak of.
pub live held = (@held_keys, @on_stage, @on_curl_button, @pressed_anew)

fn note_if_fresh(event: KeyEvent) {
  if not event.repeat and edit @pressed_anew is some(codes) { codes.add(event.code) }
}

fn counts_as_let_go(code: Str) -> Bool {
  move_for(code) == some(:curl) and @pressed_anew is some(codes) and not codes.has(code)
}

pub fn key_down(event: KeyEvent) {
  note_if_fresh(event)
  if move_for(event.code) is none or event.ctrl or event.meta or event.alt { return }
  event.prevent_default()
  if not counts_as_let_go(event.code) { @held_keys.add(event.code) }
}

pub fn key_up(event: KeyEvent) { @held_keys.swap_remove(event.code) }

// A key may still be down from before a card or a dialog came up, as Space is from a last roll, and
// mustn't press its button or close it.
pub fn ignore_if_held_over(event: KeyEvent) {
  note_if_fresh(event)
  if event.repeat and event.key is " " | "Escape" { event.prevent_default() }
}

fn pixel_of(event: PointerEvent) -> Vector { Vector { x: event.x, y: event.y } }

pub fn pointer_down(event: PointerEvent) {
  if event.button == 0 { @on_stage.press(event.id, pixel_of(event)) }
}

pub fn pointer_move(event: PointerEvent) { @on_stage.move(event.id, pixel_of(event)) }
pub fn pointer_up(event: PointerEvent) { @on_stage.lift(event.id) }

pub fn press_curl_button(event: PointerEvent) { @on_curl_button.press(event.id, pixel_of(event)) }
pub fn release_curl_button(event: PointerEvent) { @on_curl_button.lift(event.id) }

pub fn let_go_of_curl() {
  @held_keys.retain(code => move_for(code) != some(:curl))
  @pressed_anew = Set<Text>()
  @on_curl_button = Presses()
}

pub fn release_all() {
  @held_keys = Set<Text>()
  @on_stage = Presses()
  @on_curl_button = Presses()
}

fn is_held(move: Move) -> Bool { @held_keys.any(code => move_for(code) == some(move)) }

pub fn controls(camera: Camera, head: Vector) -> Controls {
  if is_held(:curl) or @on_curl_button.latest() is not none { return Controls { posture: :curled } }
  if @on_stage.latest() is some(pixel) {
    target = camera.to_map(pixel)
    is_near = target.distance_to(head) < turning_circle
    return Controls {
      steering: :toward(target),
      posture: if is_near { :resting } else { :crawling },
    }
  }

  Controls {
    steering: steering(is_held(:left), is_held(:right)),
    posture: if is_held(:forward) { :crawling } else { :resting },
  }
}

table steering(left: Bool, right: Bool) -> Steering {
  true  | false => :left
  false | true  => :right
  _     | _     => :straight
}
