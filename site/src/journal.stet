// The words spent so far, each with the two meanings that joined its waterholes.
import ./play
import ./wording { meaning_at, place_name }

pub view Journal() {
  <ol class="journal" aria-label="Words spent">
    for i, word in play.journey.spent key word {
      <li>
        <h3>{word.upper_ascii()}</h3>
        for place in [play.journey.stops[i], play.journey.stops[i + 1]] {
          <p><b>"{place_name(play.game, place)}: "</b>{meaning_at(play.game, place, word)}</p>
        }
      </li>
    }
  </ol>
}
