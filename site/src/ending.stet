// What the panel shows once the herd has reached the river.
import icons { Icon }
import ./game { Star }
import ./play
import ./wording { days_text, stars_text }

pub view Arrival() {
  live earned = play.game.earned_stars(play.chapter.given)
  live her_words = play.game.spent_among(play.chapter.given)

  <section class="stack">
    <h2 tabindex="-1" autofocus>"The river, in {days_text(play.journey.day)}"</h2>
    <ul class="stars">
      for star in Star.all {
        <li class.earned={@earned.has(star)}>
          <Icon class="star" name={icons.star}/>
          if not @earned.has(star) { <span class="sr-only">"Not earned: "</span> }
          {star.title}
        </li>
      }
    </ul>
    if not @earned.has(:quickest) {
      <p>"It can be done in {days_text(play.journey.land.best.arrival)}."</p>
    }
    if not @her_words.is_empty() {
      <p id="given">"She gave you {@her_words.join(", ").upper_ascii()}."</p>
    }
    if play.chapter.best is some(best) {
      <div class="best">
        if play.is_new_best { <strong id="new-best">"A new best!"</strong> }
        <p id="best">"Your best here: {stars_text(best.stars)}, in {days_text(best.days)}."</p>
      </div>
    }
  </section>
}
