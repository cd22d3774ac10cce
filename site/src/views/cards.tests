import test_tabs { css }
import ../helpers { figures, open_winter, saved_summer }
import ../rules/tundra { Tundra }
import ../rules/vector { Vector }

fn place_under(snow: Int) -> Vector {
  land = Tundra(7).land
  for x in 0..4200 {
    place = Vector { x: F64(x), y: 1300.0 }
    if land.is_dry(place) and land.snow_depth(place) == snow { return place }
  }

  panic("this line across the island has snow of every depth")
}

test "a winter's card calls the snow a drift from 20 cm, as the advice does" with test_tabs {
  set_time_limit(120s)
  (snow, title) = each(
    (11, "Frozen on windswept ground"),
    (12, "Frozen under a thin blanket"),
    (19, "Frozen under a thin blanket"),
    (20, "Frozen in a drift"),
    (89, "Frozen in a drift"),
    (90, "Buried in a deep drift"),
  )
  tab = open_winter([saved_summer(place: place_under(snow), leaves: 0)])
  expect figures(tab)[2] == "{snow} cm" and tab.texts(css(".winter h1")) == [title]
}
