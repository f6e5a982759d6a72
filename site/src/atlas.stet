// The dialog in which the player picks a season and a land.
import widgets/dialog { Dialog }
import ./play
import ./seasons { LandId, LandNumber, Season, land_count }
import ./tiles { Tiles }
import ./wording { stars_text }

pub view Atlas(on.close) {
  var season = play.land_id.season
  var number: LandNumber? = play.land_id.number

  fn go(to: LandNumber) {
    id = LandId { season: @season, number: to }
    if id != play.land_id { play.set_out(id) }
    on.close()
  }

  <Dialog class="atlas" aria-label="Choose a land" on.close={on.close()}>
    <form on.submit={go(@number else return)}>
      <h2>"Choose a land"</h2>
      <div class="seasons" role="group" aria-label="Season">
        for choice in Season.all {
          total = play.record.total(choice)
          <button
            type="button"
            id="season-{choice.name}"
            class="plain"
            aria-pressed={choice == @season}
            on.click={@season = choice}
          >
            <Sketch season={choice}/>
            <b>{choice.title}</b>
            <small>"{choice.columns().sum() - 1} pools"</small>
            <span class="total">
              "{total.lands} of {land_count} lands, " <span>{stars_text(total.stars)}</span>
            </span>
          </button>
        }
      </div>
      <Tiles key={@season} season={@season} on.pick={go(value)}/>
      <label>
        "Land number"
        <input id="land-number" inputmode="numeric" value={edit @number}/>
        <small>
          "From 1 to {land_count}. A friend who picks the same season and number gets the same land."
        </small>
      </label>
      <footer>
        <button type="button" class="ghost" on.click={on.close()}>"Cancel"</button>
        <button class="primary" disabled={@number is none}>"Set out"</button>
      </footer>
    </form>
  </Dialog>
}

view Sketch(season: Season) {
  live columns = season.columns()

  <svg viewBox="-40 -26 80 52" aria-hidden="true">
    for column, rows in @columns[..@columns.size - 1] key column {
      for row in 0..rows {
        <circle cx={10 * column - 5 * (@columns.size - 1)} cy={12 * row - 6 * (rows - 1)} r="3.6"/>
      }
    }
    <path d="M{5 * (@columns.size - 1)} -20q-6 10 0 20t0 20"/>
  </svg>
}
