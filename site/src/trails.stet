// One trail on the map.
import ./play
import ./terrain { Trail, Waterhole }
import ./wording { days_text, place_name }

// The longer a trail takes, the more it winds. It bends equally each way, so it always passes
// through the point halfway between its ends.
fn winding_path(from: Waterhole, to: Waterhole, length: Int) -> Text {
  (dx, dy) = (to.x - from.x, to.y - from.y)
  bend_x = from.x + dx / 4 - dy * length / 20
  bend_y = from.y + dy / 4 + dx * length / 20
  "M{from.x} {from.y}Q{bend_x} {bend_y} {from.x + dx / 2} {from.y + dy / 2}T{to.x} {to.y}"
}

pub view TrailLine(trail: Trail) {
  live from = play.terrain.waterholes[trail.a]
  live to = play.terrain.waterholes[trail.b]
  live path = winding_path(@from, @to, trail.days)
  live ends = "{place_name(play.game, trail.a)} to {place_name(play.game, trail.b)}"
  live is_chosen = play.chosen is some(place) and trail.joins(play.journey.at, place)
  live is_hinted =
    play.game.hint is some(hint) and trail.joins(play.journey.at, hint.next_crossing().to)

  <g
    class="trail"
    class.chosen={@is_chosen}
    class.hinted={@is_hinted}
    class.walked={play.journey.last_word_on(trail) is not none}
    role="img"
    aria-label="{@ends}: {days_text(trail.days)}"
  >
    <path class="dust" d={@path}/>
    <path class="steps" d={@path}/>
    <g transform="translate({(@from.x + @to.x) / 2} {(@from.y + @to.y) / 2})">
      <circle r="14"/>
      <text class="days" y="6">"{trail.days}"</text>
    </g>
  </g>
}

// This is drawn apart from its trail, so that no pool covers a long word.
pub view TrailWord(trail: Trail) {
  word = play.journey.last_word_on(trail) else return
  from = play.terrain.waterholes[trail.a]
  to = play.terrain.waterholes[trail.b]

  <text class="word" x={(from.x + to.x) / 2} y={(from.y + to.y) / 2 - 17}>
    {word.upper_ascii()}
  </text>
}
