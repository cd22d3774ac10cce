// Saves that have been damaged, or edited by hand.
import json
import test_tabs { css, wait }
import ./checkpoint { Checkpoint, read_checkpoint }
import ./helpers {
  after_ticks, at_next_thaw, crawling, date, figures, go_to_summer, hold, hollow, open_game,
  open_in, open_saved, open_saved_text, open_winter, panel, saved_summer, snow_here, store_save,
}
import ./rules/caterpillar { Controls }
import ./rules/life { Life, Season }
import ./rules/tundra { Tundra }
import ./rules/vector { Vector }

const open_sea = Vector { x: 10.0, y: 10.0 }

fn each_impossible_winter() -> Season {
  each(
    saved_summer(place: open_sea),
    saved_summer(trail: [Vector { x: 1e308 }]),
    saved_summer(leaves: 377),
    saved_summer(leaves: 10, growth: 51),
    saved_summer(eaten: [0, 376, 1]),
  )
}

test "a save that play couldn't have made gives a new life, and the best total stays"
    with test_tabs {
  tab = open_game()
  tab.store(:local, "most growth", "900")
  store_save(tab, Checkpoint { seasons: [each_impossible_winter()] })
  tab.reload()
  expect tab.is_visible("Hatch") and not tab.is_visible("Continue from winter 1")
  tab.click("Hatch")
  expect tab.is_visible("Summer 1 of 7") and date(tab) == "June 15"
  expect snow_here(tab) == 55 and tab.stored(:local, "most growth") == "900"
}

test "a checkpoint that can't be read gives a new life" with test_tabs {
  tab = open_saved_text(`{"seed": -1, "seasons": 3}`)
  tab.click("Hatch")
  expect date(tab) == "June 15"
}

test "a summer that ate every leaf on the island loads" with test_tabs {
  tab = open_winter([saved_summer(leaves: 376)])
  expect figures(tab) == ["376", "752", "86 cm", "June 23"]
}

// The snow that it reaches by crawling straight on from this winter.
fn snow_ahead_of(season: Season) -> Int {
  tab = open_saved([season])
  wait(1s)
  go_to_summer(tab, thaw: "June 23")
  hold(tab, "up", 3s)
  snow = snow_here(tab)
  tab.close()
  snow
}

test "a heading that's too large to draw wakes it facing east" with test_tabs {
  set_time_limit(120s)
  to_the_east = snow_ahead_of(saved_summer(heading: 0.0))
  expect to_the_east != 86 and snow_ahead_of(saved_summer(heading: 3.0)) != to_the_east
  expect snow_ahead_of(saved_summer(heading: 1e308, leaves: 376)) == to_the_east
}

test "a save that play couldn't have made is ignored when another tab writes it" with test_tabs {
  set_time_limit(120s)
  tab = open_in(:playing)
  store_save(tab, Checkpoint { seasons: [each_impossible_winter()] })
  wait(1s)
  tab.hide()
  tab.show()
  tab.click("Resume")
  expect date(tab) == "June 16" and panel(tab, "Leaves") == ["0", "31 in all"]
}

// Each of these has the number in a different place.
fn winters_with(number: F64) -> List<Season> {
  [
    saved_summer(heading: number),
    saved_summer(place: Vector { ..hollow, x: number }),
    saved_summer(place: Vector { ..hollow, y: number }),
    saved_summer(trail: [hollow, Vector { ..hollow, x: number }]),
    saved_summer(trail: [Vector { ..hollow, y: number }, hollow]),
  ]
}

// The test fails if the page panics, or breaks game.stet's claim that it's on dry land.
test "no number in a save stops the picture, on any screen" with test_tabs {
  set_time_limit(300s)
  tab = open_game()
  for season in winters_with(each(F64.nan(), F64.infinity(), -1e308, 1e16, 1e6, 0.0)) {
    for count in [1, 7] {
      store_save(tab, Checkpoint { seasons: List.filled(count, season) })
      tab.reload()
      while tab.count(css(".hud, .choices")) == 0 {
        wait(750ms)
        tab.click(css(".sheet .primary, .caption button"))
      }

      hold(tab, "up", 750ms)
      expect tab.is_visible("Leaves eaten") or tab.is_visible("Warmth")
    }
  }
}

// Holding a turn winds the heading up, and a straight crawl or a roll ends at a shore.
type Habit = circle | crawl | roll | lie_still

table controls_for(habit: Habit) -> Controls {
  :circle    => Controls { steering: :right, posture: :crawling }
  :crawl     => Controls { posture: :crawling }
  :roll      => Controls { posture: :curled }
  :lie_still => Controls {}
}

fn expect_every_save_to_load(seed: u32, habits: [Habit]) {
  var life = Life(Tundra(seed))
  while not life.is_moth() {
    for habit in habits { life = after_ticks(life, 600, controls_for(habit)) }
    life = at_next_thaw(life, controls_for(habits.last() else :lie_still))
    save = Checkpoint { seed, seasons: life.seasons }
    expect read_checkpoint(json.encode(save)) == save
  }
}

test "a life of one habit loads unchanged after each frost" {
  set_time_limit(120s)
  expect_every_save_to_load(7, [each(Habit.all)])
}

type Habits = List<Habit> where it.size <= 7

test "any life that's played loads unchanged after each frost" (seed: u32, habits: Habits) {
  set_time_limit(120s)
  expect_every_save_to_load(seed, habits)
}

// A save of one summer with 10 leaves, which has these fields too.
fn ten_leaves_with(fields: Str) -> Checkpoint? {
  end = `"end": {"place": {"x": 2000, "y": 1300}, "heading": 0}`
  read_checkpoint("\{\"seasons\": [\{{end}, \"leaves\": 10, \"trail\": [], {fields}}]}")
}

test "a summer's growth is from one to five times its leaves, or the save is unreadable" {
  for growth in [10, 50] {
    expect ten_leaves_with("\"growth\": {growth}").map(save => save.seasons[0].growth()) == growth
  }

  for growth in [9, 51, 0, -10, Int.max_value()] {
    expect ten_leaves_with("\"growth\": {growth}") is none
  }
}

test "a save that names a leaf which the island lacks is unreadable" {
  expect ten_leaves_with(`"eaten": [0, 375]`).map(save => save.seasons[0].eaten.size) == 2
  for id in [376, -1, Int.max_value()] { expect ten_leaves_with("\"eaten\": [0, {id}]") is none }
}
