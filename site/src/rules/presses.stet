// The fingers, or the mouse, that are held down on one thing. Each is known by its pointer's id.
import ./vector { Vector }

pub type Presses { held: (Int, Vector)? = none }

pub fn Presses.new() -> Presses { Presses {} }

fn Presses.has(self, id: Int) -> Bool { @held is some((held_id, _)) and held_id == id }

// A pointer counts from when it's pressed until it's lifted, whatever the others do.
pub fn Presses.press(edit self, id: Int, pixel: Vector) {
  claim every other: Int { @has(other) == (other == id or old @has(other)) }

  @held = (id, pixel)
}

pub fn Presses.move(edit self, id: Int, pixel: Vector) {
  claim every other: Int { @has(other) == old @has(other) }

  if @has(id) { @held = (id, pixel) }
}

pub fn Presses.lift(edit self, id: Int) {
  claim every other: Int { @has(other) == (other != id and old @has(other)) }

  if @has(id) { @held = none }
}

// Where the one that was pressed last is now.
pub fn Presses.latest(self) -> Vector? {
  claim (result is not none) == any id: Int { @has(id) }

  @held.map(it => it.1)
}
