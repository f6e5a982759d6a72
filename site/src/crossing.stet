// Choosing a trail, and typing the word that opens it.
import icons { Icon }
import ./emblems { emblem }
import ./lexicon { shared_words }
import ./play
import ./wording { blanks, outlook, place_name }

pub view TrailChoices() {
  <section class="stack">
    <h2 id="where-next" tabindex="-1" autofocus={play.journey.day > 0}>"Where next?"</h2>
    for place in play.terrain.neighbors(play.journey.at) {
      <button
        id="trail-to-{place}"
        class="plain choice"
        class.dry={not play.journey.would_find_water(place)}
        on.click={play.choose(place)}
      >
        <Emblem place={place}/>
        <span><b>{place_name(play.game, place)}</b><small>{outlook(play.game, place)}</small></span>
        <Icon name={icons.chevron_right}/>
      </button>
    }
    <small class="muted">
      "Look ahead on the map. The number on a trail is how many days it takes."
    </small>
  </section>
}

view Emblem(place: Int) {
  live is_named = play.game.named.has(place)

  <Icon
    class="emblem"
    name={if @is_named { emblem(play.terrain.subject(place)) } else { icons.circle_question_mark }}
  />
}

pub view CrossingForm(to: Int) {
  var typed = ""
  var mistake = ""
  live is_safe = play.journey.would_find_water(to)

  fn submit() {
    if @typed.is_blank() { return }
    play.cross(to, @typed) catch reason {
      @mistake = wording.refusal(play.game, to, @typed, reason)
    }

    @typed = ""
  }

  <form class="stack" on.submit={submit()}>
    <div class="overlap">
      for place in [play.journey.at, to] {
        <p><Emblem place={place}/>{place_name(play.game, place)}</p>
      }
    </div>
    if not @is_safe {
      <p class="alert danger">"That pool will be dry. The herd would be stranded."</p>
    }
    <label for="word">"A word that belongs to both"</label>
    <div class="entry">
      <input
        id="word"
        value={edit @typed}
        autocomplete="off"
        autocapitalize="none"
        spellcheck="false"
        autofocus
      />
      <button class="primary">
        if @is_safe { "Walk" } else { "Walk anyway" }
      </button>
    </div>
    <p id="word-mistake" class="mistake" role="alert">{@mistake}</p>
    if play.game.named.has(to) { <Footprints to={to}/> }
  </form>
}

// The first letter and the length of each word that joins the two subjects.
view Footprints(to: Int) {
  <ul class="footprints" aria-label="The words that she knows for this trail">
    for word in shared_words(play.terrain.subject(play.journey.at), play.terrain.subject(to)) {
      <li>
        if play.journey.spent.has(word) { <del>{word.upper_ascii()}</del> } else { {blanks(word)} }
      </li>
    }
  </ul>
}
