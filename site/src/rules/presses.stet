// The fingers, or the mouse, that are held down on one thing. Each is known by its pointer's id.
import ./vector { Vector }

// The pixels are in the order that they were pressed.
pub type Presses { pixels: Map<Int, Vector> = Map() }

pub fn Presses.new() -> Presses { Presses {} }

fn Presses.has(self, id: Int) -> Bool { @pixels.has(id) }

// A pointer counts from when it's pressed until it's lifted, whatever the others do.
pub fn Presses.press(edit self, id: Int, pixel: Vector) {
  claim every other: Int { @has(other) == (other == id or old @has(other)) }

  @pixels[id] = pixel
}

pub fn Presses.move(edit self, id: Int, pixel: Vector) {
  claim every other: Int { @has(other) == old @has(other) }

  if @has(id) { @pixels[id] = pixel }
}

pub fn Presses.lift(edit self, id: Int) {
  claim every other: Int { @has(other) == (other != id and old @has(other)) }

  @pixels.retain((other, _) => other != id)
}

// Where the one that was pressed last is now.
pub fn Presses.latest(self) -> Vector? {
  claim (result is not none) == any id: Int { @has(id) }

  @pixels.values().last()
}

test "the latest finger leads, and hands back to the one before, wherever that has moved" {
  var presses = Presses()
  for id in 1..=4 { presses.press(id, Vector { x: F64(id) }) }
  presses.move(3, Vector { x: 30.0 })
  presses.move(9, Vector { x: 90.0 })
  presses.lift(1)
  for (id, x) in [(4, 4.0), (3, 30.0), (2, 2.0)] {
    expect presses.latest() == Vector { x }
    presses.lift(id)
  }

  expect presses.latest() is none
}
