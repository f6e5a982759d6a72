// A small picture for each subject.
import icons { Drawing }
import ./subjects { Subject }

pub fn emblem(subject: Subject) -> Drawing {
  match subject {
    :trees => icons.tree_deciduous
    :luggage => icons.luggage
    :dogs => icons.dog
    :sea_life => icons.fish
    :mail => icons.mail
    :birds => icons.bird
    :body => icons.hand
    :music => icons.music
    :money => icons.coins
    :computers => icons.laptop
    :cards => icons.spade
    :cars => icons.car
    :ships => icons.sailboat
    :cooking => icons.cooking_pot
    :clothes => icons.shirt
    :tools => icons.wrench
    :weather => icons.cloud_sun
    :space => icons.orbit
    :law => icons.gavel
    :theater => icons.drama
    :books => icons.book_open
    :sports => icons.trophy
    :houses => icons.house
    :royalty => icons.crown
    :math => icons.pi
    :electricity => icons.zap
    :insects => icons.bug
    :farms => icons.tractor
    :army => icons.swords
    :rivers => icons.waves
  }
}
