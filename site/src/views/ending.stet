// The moth's flight, and the story of its life.
import fields
import extra/data_table
import ../game
import ../rules/calendar { date }
import ../rules/flight
import ../rules/life { Life }

pub view FlightCaption() {
  live summer = game.moth_flight.flown(game.phase_seconds).last()?.summer else 0

  <div class="caption panel">
    <p role="status">
      if game.phase_seconds < flight.unfolding_seconds {
        "Wings, at last."
      } else {
        <Swatch summer={@summer + 1}/>
        "Back over summer {@summer + 1}: {game.life.seasons[@summer].leaves.with_noun("leaf", "leaves")}"
      }
    </p>
    <button class="ghost" on.click={game.land()}>"Skip"</button>
  </div>
}

view Swatch(summer: Int) {
  <span class="swatch summer-{summer}" aria-hidden="true"></span>
}

data Line { summer: Int, woke: Text, leaves: Int, growth: Int, snow: Text }
Line is fields.Fields

fn lines_of(story: Life) -> List<Line> {
  List.filled_by(story.seasons.size, index => Line {
    summer: index + 1,
    woke: date(story.thaw_of(index)),
    leaves: story.seasons[index].leaves,
    growth: story.seasons[index].growth(),
    snow: "{story.tundra.land.snow_depth(story.seasons[index].end.place)} cm",
  })
}

pub view EndingCard() {
  live growth = game.life.total_growth()

  <section class="sheet panel ending" aria-label="Ending" tabindex="-1" autofocus>
    <h2>"After seven summers"</h2>
    <h1>{flight.description(@growth)}</h1>
    <dl>
      <div><dt>"Leaves eaten"</dt><dd>"{game.life.total_leaves()}"</dd></div>
      <div><dt>"Growth"</dt><dd>{@growth.with_commas()}</dd></div>
      <div><dt>"Wingspan"</dt><dd>"{flight.wingspan(@growth)} mm"</dd></div>
      <div><dt>"Your best"</dt><dd>{game.best_growth().with_commas()}</dd></div>
    </dl>
    <div class="buttons choices">
      <button class="primary" on.click={game.hatch_on_new_island()}>"New island"</button>
      <button class="ghost" on.click={game.hatch_again()}>"Same island"</button>
      <button class="ghost" on.click={game.take_wing()}>"Fly again"</button>
    </div>
    <Summers/>
  </section>
}

view Summers() {
  live columns = [
    data_table.column("summer", "Summer", sortable: false),
    data_table.column("woke", "Woke", sortable: false),
    data_table.column("leaves", "Leaves", sortable: false, numeric: true),
    data_table.column("growth", "Growth", sortable: false, numeric: true),
    data_table.column("snow", "Froze under", sortable: false, numeric: true),
  ]
  live table = data_table.table(lines_of(game.life), line => "{line.summer}", @columns)

  <data_table.Table table={@table} label="Your summers" cards={false} class="summers">
    view cell(line, field) {
      if field == "summer" { <Swatch summer={line.summer}/> }
      "{@table.cell_text(line, field)}"
    }
  </data_table.Table>
}
