// Draws terrains at random until one makes a good puzzle. None of this needs to be trusted, since
// `Land.from_terrain` turns down any that has no route.
import random { Rng }
import ./land { Land }
import ./layout { Site }
import ./lexicon { shared_words }
import ./seasons { LandId, Season, land_count }
import ./subjects { Subject }
import ./terrain { Day, Terrain, Trail, Waterhole, season_days, start }

const samples_shown = 3

pub fn generate(id: LandId) -> Land {
  var rng = random.new(Int(id.season) * land_count + id.number)
  loop {
    terrain = propose(id, edit rng) else continue
    if Land.from_terrain(terrain) is some(land) { return land }
  }
}

fn propose(id: LandId, edit rng: Rng) -> Terrain? {
  sites = layout.place_sites(id.season.columns(), edit rng)
  trails = layout.lay_trails(sites, edit rng)
  last_days = schedule_drying(sites.size, trails, edit rng)
  onward = trails.filter(trail => sites[trail.a].column < sites[trail.b].column)
  wet_routes = count_wet_routes(onward, last_days, start, 0)
  if wet_routes < id.season.fewest_routes or wet_routes > id.season.most_routes { return none }

  subjects = try choose_subjects(id, sites.size, trails, edit rng)
  var waterholes = List<Waterhole>()
  for place, site in sites {
    subject = subjects[place]
    samples = choose_samples(subject, edit rng)
    waterholes.push(Waterhole {
      subject,
      last_day: last_days[place],
      samples,
      x: site.x,
      y: site.y,
    })
  }

  Terrain { waterholes, trails }
}

// Each pool dries at about the time that the herd could first get there, so a few are mirages and
// the rest leave little time for detours.
fn schedule_drying(places: Int, trails: [Trail], edit rng: Rng) -> List<Day> {
  var soonest = List.filled(places, season_days)
  soonest[start] = 0
  for trail in trails {
    soonest[trail.b] = min(soonest[trail.b], soonest[trail.a] + trail.days)
  }

  var last_days: List<Day> = [2]
  for day in soonest[1..places - 1] { last_days.push(max(1, day + rng.between(-1, 3))) }
  last_days.push(season_days)
  last_days
}

fn count_wet_routes(onward: [Trail], last_days: [Day], at: Int, day: Int) -> Int {
  if day > last_days[at] { return 0 }
  if at == last_days.size - 1 { return 1 }
  onward
    .filter(trail => trail.a == at)
    .sum(trail => count_wet_routes(onward, last_days, trail.b, day + trail.days))
}

// Returns none if some place is left with no subject that suits its neighbors.
fn choose_subjects(id: LandId, places: Int, trails: [Trail], edit rng: Rng) -> List<Subject>? {
  // The very first land opens with TRUNK and BARK.
  var chosen: List<Subject> = if id == (LandId {}) { [:trees, :luggage, :dogs] } else { [] }
  river = places - 1
  for place in chosen.size..river {
    var neighbors = trails.filter(trail => trail.b == place).map(trail => chosen[trail.a])
    if trails.any(trail => trail.joins(place, river)) { neighbors.push(:rivers) }

    var unused = Subject.all.filter(subject => subject != :rivers and not chosen.has(subject))
    rng.shuffle(edit unused)
    chosen.push(try unused.first_where(subject => suits(subject, neighbors, id.season)))
  }

  chosen.push(:rivers)
  chosen
}

fn suits(subject: Subject, neighbors: [Subject], season: Season) -> Bool {
  neighbors.all(neighbor => shared_words(subject, neighbor).size >= season.fewest_words)
}

fn choose_samples(subject: Subject, edit rng: Rng) -> List<Text> {
  rng.sample(subject.samples.words().list().map(sample => Text(sample)), samples_shown)
}
