// A season's lands as numbered tiles, a group at a time.
import icons { Icon }
import ./play
import ./record { most_stars }
import ./seasons { LandId, LandNumber, Season, land_count }
import ./wording

const group_size = 20
const group_count = land_count / group_size
expect group_count * group_size == land_count

fn group_title(group: Int) -> Text {
  "Lands {group * group_size + 1} to {(group + 1) * group_size}"
}

pub view Tiles(season: Season, on.pick: LandNumber) {
  var group: Int = (play.land_id.number - 1) / group_size

  // The groups go round, so neither arrow is ever disabled while it has the focus.
  fn turn(step: Int) { @group = (@group + step).floor_mod(group_count) }

  <div class="savanna {season.name}">
    <div class="groups">
      <button type="button" class="ghost icon" aria-label="Earlier lands" on.click={turn(-1)}>
        <Icon name={icons.chevron_left}/>
      </button>
      <select aria-label="Lands shown" value={edit @group}>
        for choice in 0..group_count { <option value="{choice}">{group_title(choice)}</option> }
      </select>
      <button type="button" class="ghost icon" aria-label="Later lands" on.click={turn(1)}>
        <Icon name={icons.chevron_right}/>
      </button>
    </div>
    <p id="lands-shown" class="sr-only" role="status">"{season.title}: {group_title(@group)}"</p>
    <ul aria-labelledby="lands-shown">
      for number in @group * group_size + 1..=(@group + 1) * group_size {
        <li><Tile id={LandId { season, number }} on.pick={on.pick(number)}/></li>
      }
    </ul>
  </div>
}

// A land with a best is drawn as a pool with water in it.
view Tile(id: LandId, on.pick) {
  live stars = play.record.star_count(id)
  live is_under_way = play.record.is_under_way(id)

  <button
    type="button"
    id="tile-{id.number}"
    class="plain tile"
    class.crossed={@stars > 0}
    aria-current={id == play.land_id}
    aria-label="Land {id.number}, {wording.stars_text(@stars)}{if @is_under_way { ", under way" } else { "" }}"
    on.click={on.pick()}
  >
    <b>{id.number}</b>
    <span class="tile-stars">
      for star in 0..most_stars {
        <Icon class="star" class.won={star < @stars} name={icons.star}/>
      }
    </span>
    if @is_under_way { <small>"under way"</small> }
  </button>
}
