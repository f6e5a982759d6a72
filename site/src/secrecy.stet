// Proofs that the sentences in wording.stet keep a hidden subject to themselves. Each takes two
// games that differ in their hidden subjects, and shows that the player is told the same in both.
part of wording

spec fn look_alike(a: Game, b: Game) -> Bool {
  (ours, theirs) = (a.journey.land.terrain, b.journey.land.terrain)
  identical(a.named, b.named)
    and a.journey.day == b.journey.day
    and a.journey.stops == b.journey.stops
    and a.journey.spent == b.journey.spent
    and ours.trails == theirs.trails
    and ours.waterholes.size == theirs.waterholes.size
    and every place, hole in ours.waterholes {
      other = theirs.waterholes[place]
      hole.last_day == other.last_day
        and hole.samples == other.samples
        and (hole.subject == other.subject or not a.named.has(place))
    }
}

pub proof fn labels_keep_the_secret(a: Game, b: Game, place: Int) {
  require look_alike(a, b) and a.journey.land.terrain.has_place(place)
  claim place_name(a, place) == place_name(b, place)
  claim water_left(a, place) == water_left(b, place)
  claim outlook(a, place) == outlook(b, place)
}

// With no hint, she does say whether there's still a way to the river.
spec fn have_same_clue(a: Game, b: Game) -> Bool {
  match (a.hint, b.hint) {
    (none, none) => (a.journey.way_on() is none) == (b.journey.way_on() is none)
    (some(ours), some(theirs)) => are_same_step(a, ours, b, theirs)
    else => false
  }
}

// Each hint tells only its own step, and nothing of the crossings that come later.
spec fn are_same_step(a: Game, ours: Hint, b: Game, theirs: Hint) -> Bool {
  (to, word, other) =
    (ours.next_crossing().to, ours.next_crossing().word, theirs.next_crossing().word)
  if ours.depth != theirs.depth or to != theirs.next_crossing().to { return false }
  match ours.depth {
    :direction => ours.plan.arrival == theirs.plan.arrival
    :riddle => word.first_bytes(1) == other.first_bytes(1)
      and word.size == other.size
      and meaning_in(a, a.journey.at, word) == meaning_in(b, b.journey.at, other)
      and meaning_in(a, to, word) == meaning_in(b, to, other)
    :answer => word == other
  }
}

spec fn meaning_in(game: Game, place: Int, word: Str) -> Text? {
  lexicon.meaning(word, game.journey.land.terrain.subject(place))
}

pub proof fn remarks_keep_the_secret(a: Game, b: Game, place: Int) {
  require look_alike(a, b) and have_same_clue(a, b)
  claim if remark(a) returns said and remark(b) returns also_said { said == also_said }
  claim if right_guess(a, place) returns said and right_guess(b, place) returns also_said {
    said == also_said
  }

  claim if no_way_by(a, place) returns said and no_way_by(b, place) returns also_said {
    said == also_said
  }
}

// A refusal does say whether the word, or its singular, is listed at the far waterhole.
pub proof fn refusals_keep_the_secret(a: Game, b: Game, to: Int, typed: Str, reason: Refusal) {
  require look_alike(a, b) and a.journey.land.terrain.has_place(to)

  spec word = normalize(typed)
  spec singular = lexicon.singular(word) else word
  spec ours = a.journey.land.terrain.subject(to)
  spec theirs = b.journey.land.terrain.subject(to)
  claim if is_listed(word, ours) == is_listed(word, theirs)
      and is_listed(singular, ours) == is_listed(singular, theirs) {
    refusal(a, to, typed, reason) == refusal(b, to, typed, reason)
  }
}
