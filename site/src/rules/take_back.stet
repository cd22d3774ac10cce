// What holds of taking back a roll, however a summer is played. These functions are here for their
// claims. They aren't spec functions, which couldn't assume that a tick ever ends.
import ./caterpillar { Controls }
import ./life { Life }
import ./summer { Summer }

// However long the roll, and whatever it does in the three days afterward, it can be taken back
// before the frost. That costs no days and no warmth, and leaves no trail.
pub fn roll_and_take_back(edit life: Life, rolling: [Controls], afterward: [Controls]) {
  require life.summer.caterpillar.posture != :curled
  require not life.summer.has_taken_back and not life.is_moth()
  require not rolling.is_empty() and rolling.all(controls => controls.posture == :curled)
  require afterward.size < 3 * 60 and afterward.all(controls => controls.posture != :curled)
  require life.summer.tick + rolling.size + afterward.size < 70 * 60

  claim life.summer.tick == old life.summer.tick
  claim identical(life.summer.caterpillar, old life.summer.caterpillar)
  claim identical(life.summer.footprints, old life.summer.footprints)

  spec before = life.summer
  for done, controls in rolling {
    invariant life.summer.tick == before.tick + done
    invariant not life.summer.has_taken_back and not life.is_moth()
    invariant if done == 0 {
      identical(life.summer, before)
    } else {
      life.summer.caterpillar.posture == :curled and began_at(life.summer, before)
    }

    _ = life.advance(controls)
  }

  for done, controls in afterward {
    invariant life.summer.tick == before.tick + rolling.size + done
    invariant not life.summer.has_taken_back and not life.is_moth()
    invariant life.summer.last_curled == before.tick + rolling.size
    invariant began_at(life.summer, before)

    _ = life.advance(controls)
  }

  _ = life.take_back()
}

spec fn began_at(now: Summer, before: Summer) -> Bool {
  now.latest_roll is some(start)
    and start.tick == before.tick
    and identical(start.caterpillar, before.caterpillar)
    and identical(start.footprints, before.footprints)
}

pub type Step = tick(Controls) | take_back

// Whatever the player does between a thaw and its frost, at most one roll is taken back.
pub fn count_take_backs(edit life: Life, steps: [Step]) -> Int {
  claim result <= 1

  var count = 0
  for step in steps {
    invariant count == 0 or (count == 1 and life.summer.has_taken_back)

    match step {
      :tick(controls) => _ = life.advance(controls)
      :take_back => if life.take_back() { count += 1 }
    }
  }

  count
}
