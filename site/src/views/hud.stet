// The panels round the edge of the screen during a summer.
import browser
import icons { Icon }
import ../game
import ../input
import ../paint/minimap
import ../rules/advice
import ../rules/calendar { date, days_of_june, days_until_frost, frost_day, thaw_day }
import ../rules/growth { sweet_taste }
import ../rules/life { summer_count }
import ../rules/warmth
import ../taps

// The map's canvas has this many pixels, in the island's shape.
const map_width = 364
const map_height = 260

pub view Hud() {
  <div class="hud">
    <Calendar/>
    <Meals/>
    <Thermometer/>
    <Forecast/>
    <Advice/>
    <div class="rolling">
      if game.life.summer.can_take_back() { <TakeBackButton/> }
      <CurlButton/>
    </div>
    <PauseButton/>
  </div>
}

view Calendar() {
  live day = game.life.summer.day()
  live thaw = game.life.summer.thaw
  live days_left = days_until_frost(@day)

  <section
    class="panel calendar"
    class.urgent={@days_left <= advice.warning_days}
    aria-label="Calendar"
  >
    <h2>"Summer {game.life.seasons.size + 1} of {summer_count}"</h2>
    <p class="figure">{date(@day)}</p>
    <div class="bar" aria-hidden="true">
      <span class="lost" style.width="{100 * @thaw / frost_day}%"></span>
      <span class="lived" style.width="{100 * @day / frost_day - 100 * @thaw / frost_day}%"></span>
    </div>
    <p class="detail">"{@days_left.with_noun("day", "days")} to the frost"</p>
  </section>
}

view Meals() {
  live count = game.life.summer.leaf_count()
  live growth = game.life.summer.growth
  live taste = sweet_taste(game.life.summer.day())

  <div class="panel meals">
    <section class="leaves" aria-label="Leaves">
      <h2>"Leaves"</h2>
      <p class="figure bump" key={@count}><Icon name={icons.leaf}/>"{@count}"</p>
      <p class="detail">"{game.life.total_leaves()} in all"</p>
    </section>
    <section class="growth" aria-label="Growth">
      <h2>"Growth"</h2>
      <p class="figure bump" key={@growth}>{@growth.with_commas()}</p>
      <p class="detail">"{game.life.total_growth().with_commas()} in all"</p>
    </section>
    <p class="detail worth">"A sweet leaf gives {@taste.growth}"</p>
  </div>
}

view Thermometer() {
  live heat = game.life.summer.caterpillar.warmth

  <section class="panel warmth" aria-label="Warmth">
    <h2>"Warmth"</h2>
    <p class="figure">"{warmth.degrees(@heat)} °C"</p>
    <div class="bar" aria-hidden="true">
      <span class="cold" style.width="{100 - 100 * @heat / warmth.hottest}%"></span>
    </div>
    <p class="detail">"Crawls at {warmth.pace(@heat)}% speed"</p>
  </section>
}

view Forecast() {
  live snow = game.life.snow_here()

  <section class="panel forecast" aria-label="Forecast">
    <canvas
      width={map_width}
      height={map_height}
      style.--map-width={map_width}
      style.--map-height={map_height}
      role="img"
      aria-label="A map of the island, where deeper drifts are whiter"
      on.mount={await keep_map_drawn(element)}
    ></canvas>
    <h2>"If you froze here"</h2>
    <p class="figure">"Thaw {date(thaw_day(@snow))}"</p>
    <p class="detail">"{@snow} cm of snow"</p>
    if not game.life.is_last_summer() {
      <p class="detail">"{days_of_june(thaw_day(@snow)).with_noun("day", "days")} of June"</p>
    }
  </section>
}

fn keep_map_drawn(canvas: HTMLCanvasElement) {
  pen = canvas.get_context("2d") else return
  drifts = minimap.new_drifts(game.life.tundra.land)
  loop {
    minimap.draw(pen, drifts, game.life)
    await sleep(200ms)
  }
}

view Advice() {
  live tip = advice.for_life(game.life)

  <div class="advice" role="status">
    if @tip is some(tip) { <p class="panel" key={tip.name}>{tip.words}</p> }
  </div>
}

// As on the canvas, a finger that's held here opens no menu, and makes no click as it lifts, which
// would press whatever a pause had put under it.
view CurlButton() {
  <button
    class="plain panel curl"
    tabindex="-1"
    aria-pressed={game.life.summer.caterpillar.posture == :curled}
    on.pointerdown={input.press_curl_button(event)}
    on.pointermove={input.slide_on_curl_button(event)}
    on.touchend.prevent={}
    on.contextmenu.prevent={}
  >
    <Icon name={icons.shell}/>
    "Hold to curl"
  </button>
}

// It acts as it's pressed, since a finger makes no click while another holds the curl button.
view TakeBackButton() {
  <button
    class="plain panel take-back"
    title="Take back this roll (B)"
    on.pointerdown={if event.button == 0 { game.take_back() }}
    on.click={game.take_back()}
    on.contextmenu.prevent={}
  >
    <Icon name={icons.undo_2}/>
    "Take back"
  </button>
}

view PauseButton() {
  <button
    class="icon panel pause"
    aria-label="Pause"
    title="Pause (P)"
    on.click={game.pause()}
    on.touchend={taps.if_no_click_comes(event.handle, game.pause)}
  >
    <Icon name={icons.pause}/>
  </button>
}
