// The page's sentences about a game. None of them may give away a subject that's still hidden.
import unicode
import ./game { Game, Hint }
import ./journey { Refusal }
import ./lexicon { is_listed, normalize, shared_words }
import ./subjects { names_too_many }

part secrecy

pub fn days_text(count: Int) -> Text { count.with_noun("day", "days") }

pub fn stars_text(count: Int) -> Text { count.with_noun("star", "stars") }

// A hidden place goes by its sample words.
pub fn place_name(game: Game, place: Int) -> Text {
  hole = game.journey.land.terrain.waterholes[place]
  if game.named.has(place) { hole.subject.title } else { hole.samples.join(", ") }
}

pub fn water_left(game: Game, place: Int) -> Text {
  terrain = game.journey.land.terrain
  if place == terrain.river() { return "never dries" }
  left = terrain.waterholes[place].last_day - game.journey.day
  if left < 0 { "dry" } else if left == 0 { "last day" } else { "{days_text(left)} left" }
}

// Gives "T _ _ _ _" for "trunk".
pub fn blanks(word: Str) -> Text {
  word.first_bytes(1).upper_ascii() + " _".repeat(word.size - 1)
}

pub fn outlook(game: Game, place: Int) -> Text {
  journey = game.journey
  length = journey.land.terrain.trail_days(journey.at, place) else return "No trail from here"
  if place == journey.land.terrain.river() { return "{days_text(length)} to the river" }
  water = if journey.would_find_water(place) { "water" } else { "dry" }
  "{days_text(length)} away, {water} when we arrive"
}

// A hint has been paid for, so she goes on saying it until the herd walks.
pub fn remark(game: Game) -> Text {
  if game.hint is some(hint) { advice(game, hint) } else { situation(game) }
}

pub fn right_guess(game: Game, place: Int) -> Text {
  // Her cheer never takes the place of a hint, or of the news that there's no way on.
  claim if game.hint is not none or game.journey.way_on() is none {
    result.ends_with("\n{remark(game)}")
  }

  cheer = "{place_name(game, place)}, of course! It all comes back to me."
  if game.hint is none and not game.journey.is_cut_off() { return cheer }
  "{cheer}\n{remark(game)}"
}

pub fn no_way_by(game: Game, place: Int) -> Text {
  reply = "I know no way to the river in time by “{place_name(game, place)}”."
  hint = game.hint else return reply
  "{reply} My hint for the other trail still stands:\n{advice(game, hint)}"
}

fn situation(game: Game) -> Text {
  journey = game.journey
  spent = journey.spent.last()
    else return "I remember each waterhole as a subject. Give me a word that belongs to two, and I will walk between them. We must reach the river before the pools dry."
  (word, here) = (spent.upper_ascii(), place_name(game, journey.at))
  match journey.stage() {
    :arrived => "{word}! Smell that, little ones? It is the river."
    :stranded => "{word} was a good word, but there is only dust here."
    :walking if journey.is_cut_off() =>
      "{word} brought us to water, but I know no way from here to the river in time."
    :walking => "{word}! Yes, that is the way. I remember this place: {here}."
  }
}

fn advice(game: Game, hint: Hint) -> Text {
  next = hint.next_crossing()
  match hint.depth {
    :direction => "Head for “{place_name(game, next.to)}”. That way we can reach the river on day {hint.plan.arrival}."
    :riddle => "Here: {meaning_at(game, game.journey.at, next.word)}\nThere: {meaning_at(game, next.to, next.word)}\n{blanks(next.word)}"
    :answer => "Ah, I have it. The word is {next.word.upper_ascii()}."
  }
}

// The word has to be one that's listed under the place's subject.
pub fn meaning_at(game: Game, place: Int, word: Str) -> Text {
  lexicon.meaning(word, game.journey.land.terrain.subject(place))
    else panic("the word isn't listed")
}

// This isn't told the game or the waterhole, so it has no hidden subject to give away.
pub fn wrong_guess(typed: Str) -> Text {
  if names_too_many(typed) { return "One subject at a time, please." }
  "“{typed.trim()}” stirs no memory. Try another name."
}

pub fn refusal(game: Game, to: Int, typed: Str, reason: Refusal) -> Text {
  word = normalize(typed)
  match reason {
    :journey_over => "This journey is over."
    :no_trail => "No trail leads there from here."
    :already_used => already_spent(word)
    :not_listed => why_not_listed(game, to, word)
  }
}

fn already_spent(word: Str) -> Text { "{word.upper_ascii()} is spent. Each word works once." }

fn why_not_listed(game: Game, to: Int, word: Str) -> Text {
  terrain = game.journey.land.terrain
  (here, there) = (terrain.subject(game.journey.at), terrain.subject(to))
  near = here.title.lower_ascii()
  far: Text = if game.named.has(to) { there.title.lower_ascii() } else { "the far waterhole" }
  shown = unicode.upper(word)

  if is_listed(word, here) {
    return "She knows {shown} under {near}, but not under {far}."
  }

  if is_listed(word, there) {
    return "She knows {shown} under {far}, but not under {near}."
  }

  if lexicon.singular(word) is some(singular) and shared_words(here, there).has(singular) {
    if game.journey.spent.has(singular) { return already_spent(singular) }
    return "Nearly! Try it {if word == "{singular}s" { "without the S" } else { "in the singular" }}."
  }

  "{shown} isn’t one of her double meanings for either place."
}
