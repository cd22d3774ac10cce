// Turns a screen's frames, at whatever rate they come, into the game's ticks.
import ./calendar { ticks_per_second }

const million = 1_000_000

// The time that has passed but is less than a tick, in millionths of one.
pub type Ticker { pub readonly spare: Int = 0 }
  claim 0 <= @spare < million

pub fn Ticker.new() -> Ticker { Ticker {} }

// Returns how many ticks fall due during a frame.
pub fn Ticker.pass(edit self, microseconds: u32) -> Int {
  // There are 60 ticks a second, and no time is lost or counted twice, however short the frame.
  claim result * 1_000_000 + @spare == old @spare + 60 * microseconds

  due = @spare + ticks_per_second * Int(microseconds)
  @spare = due % million
  due / million
}

// How far it is from the last tick to the next, from 0 to 1.
pub fn Ticker.share(self) -> F64 { F64(@spare) / F64(million) }

test "frames that are shorter than a tick add up" {
  var ticker = Ticker()
  expect ticker.pass(12_500) == 0 and ticker.share() == 0.75
  expect ticker.pass(12_500) == 1 and ticker.share() == 0.5
  expect ticker.pass(250_000) == 15 and ticker.share() == 0.5
}
