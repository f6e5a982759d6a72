// The column beside the map, where the Matriarch speaks and the player answers.
import icons { Icon }
import ./crossing { CrossingForm, TrailChoices }
import ./ending { Arrival }
import ./guessing { GuessForm }
import ./herd { Elephant }
import ./journal { Journal }
import ./play
import ./seasons { LandId }
import ./wording { outlook, place_name }

pub view Panel() {
  <aside tabindex="-1">
    <Matriarch/>
    if play.needs_save_warning {
      <p class="alert danger" role="alert">"Your changes couldn’t be saved on this device."</p>
    }
    if play.chosen is some(place) {
      <Destination key={place} place={place}/>
    } else if play.journey.stage() == :walking {
      <TrailChoices/>
    } else if play.journey.stage() == :arrived {
      <Arrival/>
    } else {
      <h2 tabindex="-1" autofocus>"The herd is stranded"</h2>
    }
    <Actions/>
    <Journal/>
  </aside>
}

view Matriarch() {
  <div class="matriarch">
    <div id="portrait">
      <svg viewBox="-14 -86 84 84" role="img" aria-label="The Matriarch">
        <Elephant x={0} size={1.0}/>
      </svg>
      <b id="day">"Day {play.journey.day}"</b>
    </div>
    <p id="remark" role="status">{play.remark}</p>
  </div>
}

view Destination(place: Int) {
  live is_neighbor = play.terrain.trail_days(play.journey.at, place) is not none

  <section class="stack" on.keydown.escape={play.choose(none)}>
    <div class="row">
      <button id="all-trails" class="link" on.click={play.choose(none)}>
        <Icon name={icons.chevron_left}/>"All trails"
      </button>
      <small id="outlook" class="end">{outlook(play.game, place)}</small>
    </div>
    if @is_neighbor { <CrossingForm to={place}/> } else { <h2>{place_name(play.game, place)}</h2> }
    if not play.game.named.has(place) { <GuessForm place={place} is_neighbor={@is_neighbor}/> }
  </section>
}

// Anything else that the new land's panel may show takes the focus by itself.
fn move_on(id: LandId) {
  play.set_out(id)
  if play.journey.day == 0 and play.chosen is none { Window.focus("where-next") }
}

view Actions() {
  <div class="row">
    if play.journey.stage() == :walking and not play.is_cut_off { <HintButton/> }
    if play.journey.stage() == :arrived {
      <button class="primary" on.click={move_on(play.record.next_land(play.land_id))}>
        "Next land"
      </button>
      if play.land_id.harder() is some(id) { <button on.click={move_on(id)}>"Harder"</button> }
    }
    if play.journey.day > 0 {
      <button
        class={if play.is_cut_off { "primary" } else { "ghost" }}
        on.click={play.start_over()}
      >
        <Icon name={icons.rotate_ccw}/>"Start over"
      </button>
    }
  </div>
}

view HintButton() {
  fn ask() {
    play.ask_for_hint()
    Window.focus("word")

    // Her portrait is level with the reply's first line, which comes first if it can't all fit.
    Window.scroll_into_view("remark")
    Window.scroll_into_view("portrait")
  }

  <button id="hint" on.click={ask()}>
    <Icon name={icons.lightbulb}/>
    match play.game.next_hint_depth(play.chosen) {
      :direction => "Hint: which way?"
      :riddle => "Hint: a riddle"
      :answer => "Hint: the word"
    }
  </button>
}
