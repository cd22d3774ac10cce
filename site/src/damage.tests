// Saves that have been damaged, or edited by hand.
import json
import test_tabs { BrowserTab, wait }
import ./checkpoint { Checkpoint }
import ./helpers { figures, hold, open_game, open_saved, panel, snow_here }
import ./rules/life { Season }
import ./rules/tundra { Spot }
import ./rules/vector { Vector }

const inland = Vector { x: 2000.0, y: 1300.0 }
const open_sea = Vector { x: 10.0, y: 10.0 }

fn winter(
  place: Vector = inland,
  heading: F64 = 0.0,
  leaves: Size = 3,
  trail: [Vector] = [],
) -> Season {
  Season { end: Spot { place, heading }, leaves, trail }
}

fn each_impossible_winter() -> Season {
  each(winter(place: open_sea), winter(trail: [Vector { x: 1e308 }]), winter(leaves: 377))
}

fn store_winter(tab: BrowserTab, season: Season) {
  tab.store(:local, "checkpoint", json.encode(Checkpoint { seasons: [season] }))
}

test "a save that play couldn't have made gives a new life, and the best total stays"
    with test_tabs {
  tab = open_game()
  tab.store(:local, "most leaves", "900")
  store_winter(tab, each_impossible_winter())
  tab.reload()
  expect tab.is_visible("Hatch") and not tab.is_visible("Continue from winter 1")
  tab.click("Hatch")
  expect tab.is_visible("Summer 1 of 7") and panel(tab, "Calendar")[0] == "June 15"
  expect snow_here(tab) == 55 and tab.stored(:local, "most leaves") == "900"
}

test "a summer that ate every leaf on the island loads" with test_tabs {
  tab = open_saved([winter(leaves: 376)])
  tab.click("Continue from winter 1")
  expect figures(tab) == ["376", "86 cm", "June 23"]
}

// The snow that it reaches by crawling straight on from this winter.
fn snow_ahead_of(season: Season) -> Int {
  tab = open_saved([season])
  wait(1s)
  tab.click("Continue from winter 1")
  tab.click("Wake on June 23")
  hold(tab, "up", 3s)
  snow = snow_here(tab)
  tab.close()
  snow
}

test "a heading that's too large to draw wakes it facing east" with test_tabs {
  set_time_limit(120s)
  to_the_east = snow_ahead_of(winter(heading: 0.0))
  expect to_the_east != 86 and snow_ahead_of(winter(heading: 3.0)) != to_the_east
  expect snow_ahead_of(winter(heading: 1e308, leaves: 376)) == to_the_east
}
