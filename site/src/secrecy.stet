// Proofs that the sentences in wording.stet keep a hidden subject to themselves. Each takes two
// games that differ in their hidden subjects, and shows that the player is told the same in both.
part of wording

spec fn look_alike(a: Game, b: Game) -> Bool {
  (ours, theirs) = (a.journey.land.terrain, b.journey.land.terrain)
  identical(a.named, b.named)
    and a.journey.day == b.journey.day
    and a.journey.stops == b.journey.stops
    and a.journey.spent == b.journey.spent
    and ours.trails == theirs.trails
    and ours.waterholes.size == theirs.waterholes.size
    and every place, hole in ours.waterholes {
      other = theirs.waterholes[place]
      hole.last_day == other.last_day
        and hole.samples == other.samples
        and (hole.subject == other.subject or not a.named.has(place))
    }
}

pub proof fn labels_keep_the_secret(a: Game, b: Game, place: Int) {
  require look_alike(a, b) and a.journey.land.terrain.has_place(place)
  claim place_name(a, place) == place_name(b, place)
  claim water_left(a, place) == water_left(b, place)
  claim outlook(a, place) == outlook(b, place)
}

// She does say whether there's still a way to the river.
pub proof fn remarks_keep_the_secret(a: Game, b: Game) {
  require look_alike(a, b)
  claim if (a.journey.way_on() is none) == (b.journey.way_on() is none) {
    situation(a) == situation(b)
  }
}

// A riddle does give what its word means at the far waterhole.
pub proof fn hints_keep_the_secret(a: Game, b: Game, hint: Hint) {
  require look_alike(a, b) and identical(a.hint, some(hint))

  spec next = hint.next_crossing()
  spec ours = lexicon.meaning(next.word, a.journey.land.terrain.subject(next.to))
  spec theirs = lexicon.meaning(next.word, b.journey.land.terrain.subject(next.to))
  claim if advice(a, hint) returns said and advice(b, hint) returns also_said {
    if hint.depth != :riddle or ours == theirs { said == also_said }
  }
}

// A refusal does say whether the word, or its singular, is listed at the far waterhole.
pub proof fn refusals_keep_the_secret(a: Game, b: Game, to: Int, typed: Str, reason: Refusal) {
  require look_alike(a, b) and a.journey.land.terrain.has_place(to)

  spec word = normalize(typed)
  spec singular = lexicon.singular(word) else word
  spec ours = a.journey.land.terrain.subject(to)
  spec theirs = b.journey.land.terrain.subject(to)
  claim if is_listed(word, ours) == is_listed(word, theirs)
      and is_listed(singular, ours) == is_listed(singular, theirs) {
    refusal(a, to, typed, reason) == refusal(b, to, typed, reason)
  }
}
