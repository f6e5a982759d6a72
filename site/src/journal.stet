// The words spent so far, each with the two meanings that joined its waterholes.
import ./definition { Definition }
import ./lexicon { Sense }
import ./play
import ./wording { meaning_at }

pub view Journal() {
  <ol class="journal" aria-label="Words spent">
    for i, word in play.journey.spent key word {
      // The herd has been at both, so neither subject is hidden.
      senses = play.journey.stops[i..i + 2].map(place => Sense {
        subject: play.terrain.subject(place),
        meaning: meaning_at(play.game, place, word),
      })

      <li><Definition word={word} senses={senses}/></li>
    }
  </ol>
}
