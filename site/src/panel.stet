// The column beside the map, where the Matriarch speaks and the player answers.
import icons { Icon }
import ./crossing { CrossingForm, TrailChoices }
import ./herd { Elephant }
import ./play
import ./wording { outlook }

pub view Panel() {
  <aside>
    <Matriarch/>
    if play.chosen is some(place) {
      <Destination key={place} place={place}/>
    } else if play.journey.stage() == :walking {
      <TrailChoices/>
    }
  </aside>
}

view Matriarch() {
  <div class="matriarch">
    <div>
      <svg viewBox="-14 -86 84 84" role="img" aria-label="The Matriarch">
        <Elephant x={0} size={1.0}/>
      </svg>
      <b id="day">"Day {play.journey.day}"</b>
    </div>
    <p id="remark" role="status">{play.remark}</p>
  </div>
}

view Destination(place: Int) {
  <section class="stack" on.keydown.escape={play.choose(none)}>
    <div class="row">
      <button class="link" on.click={play.choose(none)}>
        <Icon name={icons.chevron_left}/>"All trails"
      </button>
      <small id="outlook" class="end">{outlook(play.game, place)}</small>
    </div>
    if play.terrain.trail_days(play.journey.at, place) is not none { <CrossingForm to={place}/> }
  </section>
}
