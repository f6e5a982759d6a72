import icons { Icon }
import ./atlas { Atlas }
import ./game { Game }
import ./lexicon { normalize }
import ./map { LandMap }
import ./memory_sheet { MemorySheet }
import ./panel { Panel }
import ./play
import ./saves { Saves }

// Whichever handler asks, she only remembers a word once a crossing on it has been accepted.
claim before Saves.remember(_, word) {
  any Game.cross(_, _, typed) returned _ { word == normalize(typed) }
}

// There's one way to save, which tries again with each move and has one warning.
claim never uses Storage.set except [Saves.keep]

view Page() {
  var shows_atlas = false
  var shows_memory = false

  <div class="page light">
    <header>
      <h1>"The Matriarch’s " <em>"Double Meanings"</em></h1>
      <button id="atlas" class="ghost" on.click={@shows_atlas = true}>
        <Icon name={icons.map}/>
        <span>"{play.land_id.season.title}, land {play.land_id.number}"</span>
      </button>
      <button class="ghost" on.click={@shows_memory = true}>
        <Icon name={icons.book_open}/><span>"Her memory"</span>
      </button>
    </header>
    <main key={play.land_id}>
      <div class="land"><LandMap/></div>
      <Panel/>
    </main>
    if @shows_atlas { <Atlas on.close={@shows_atlas = false}/> }
    if @shows_memory { <MemorySheet on.close={@shows_memory = false}/> }
  </div>
}
