// The cards that are shown before and between summers.
import ../game
import ../rules/calendar { date, days_until_frost, drift_depth }
import ../rules/growth { growth_to_next_moult, reach }
import ../rules/life { summer_count }
import ./help { Help }

pub view TitleCard() {
  live winter = game.life.seasons.size

  <section class="sheet panel title" aria-label="Title">
    <h1>"Seven Short Summers"</h1>
    <div class="prose">
      <p>
        "You're an Arctic woolly bear caterpillar. You have seven summers to grow a fine pair of wings, and you'll spend every winter frozen solid."
      </p>
      <Help/>
    </div>
    <div class="buttons">
      <button class="primary" autofocus on.click={game.begin()}>
        if @winter == 0 { "Hatch" } else { "Continue from winter {@winter}" }
      </button>
      if @winter > 0 {
        <button class="ghost" on.click={game.ask_to_start_over()}>"Start over"</button>
      }
    </div>
  </section>
}

pub view WinterCard() {
  live winter = game.life.seasons.size
  live thaw = game.life.summer.thaw
  live leaves = game.life.seasons.last()?.leaves else 0
  live growth = game.life.seasons.last()?.growth() else 0

  <section class="sheet panel winter" aria-label="Winter">
    <h2>"Winter {@winter} of {summer_count}"</h2>
    <h1>{winter_title(game.life.snow_here())}</h1>
    <dl>
      <div><dt>"Leaves this summer"</dt><dd>"{@leaves}"</dd></div>
      <div><dt>"Growth this summer"</dt><dd>{@growth.with_commas()}</dd></div>
      <div><dt>"Snow overhead"</dt><dd>"{game.life.snow_here()} cm"</dd></div>
      <div><dt>"Thaw"</dt><dd>{date(@thaw)}</dd></div>
    </dl>
    if game.life.is_moth() {
      <p>"That was your last summer as a caterpillar. This time, something else will wake."</p>
      <button class="primary" autofocus on.click={game.take_wing()}>"Take wing"</button>
    } else {
      <MoultNews/>
      <p>
        "Your next summer will last {days_until_frost(@thaw)} days, of a possible {calendar.frost_day}."
      </p>
      <button class="primary" autofocus on.click={game.wake()}>"Wake on {date(@thaw)}"</button>
    }
  </section>
}

view MoultNews() {
  live moults = game.life.summer.moults
  live gained = game.life.new_moults()

  if @gained > 0 {
    <p class="moult">
      <strong>"{@gained.with_noun("new moult", "new moults")}!"</strong>
      " Your bite's reach is now {reach(@moults)}."
    </p>
  } else if growth_to_next_moult(game.life.total_growth()) is some(more) {
    <p class="moult">
      "Your {if @moults == 0 { "first" } else { "next" }} moult needs {more} more growth."
    </p>
  }
}

fn winter_title(snow: Int) -> Str {
  if snow < 12 { return "Frozen on windswept ground" }
  if snow < drift_depth { return "Frozen under a thin blanket" }
  if snow < 90 { "Frozen in a drift" } else { "Buried in a deep drift" }
}
