// A journey, together with what the player has learned on it.
import json { Json }
import ./journey { Journey }
import ./land { Land }
import ./lexicon { is_listed, normalize }
import ./routes { Heading, Plan, Position, after, is_best_on_its_trail, is_open, none_is_sooner }
import ./terrain { Crossing, start }

// Each hint about one trail tells more than the last.
pub type HintDepth = direction | riddle | answer
HintDepth is Json

pub data Hint { plan: Plan, depth: HintDepth }

pub fn Hint.next_crossing(self) -> Crossing { @plan.route[0] }

// A hint that only shows the way gives no word.
pub fn Hint.word_given(self) -> Text? {
  claim if @depth == :direction { result is none } else { result == @plan.route[0].word }

  if @depth == :direction { none } else { @next_crossing().word }
}

// All that it takes to work a hint out.
pub data HintRequest { heading: Heading, depth: HintDepth }

// Returns none if the herd has arrived, or has no way on by that heading.
fn hint_for(journey: Journey, request: HintRequest) -> Hint? {
  plan = try journey.way(request.heading)
  if plan.route.is_empty() { none } else { Hint { plan, depth: request.depth } }
}

// `named` has the places whose subjects are shown.
pub type Game {
  pub readonly journey: Journey,
  pub readonly named: Set<Int>,
  pub readonly hint: Hint? = none,
  pub readonly was_helped: Bool = false,
}
  claim every place: Int {
    if needs_no_guess(@journey, place) { @named.has(place) }
  }
  // For as long as a hint is showing, it points along a route that's still open. None by the
  // same trail is quicker, or as quick on a word that's earlier in the alphabet.
  claim if @hint is some(hint) {
    not hint.plan.route.is_empty()
      and is_open(@journey.position(), hint.plan.route, hint.plan.arrival)
      and is_best_on_its_trail(@journey.position(), hint.plan)
  }
  // A hint can be worked out again from its trail and depth, so that's all that a bookmark keeps.
  claim if @hint is some(hint) and @journey.way(:trail_to(hint.next_crossing().to)) returns way {
    way == hint.plan
  }
  // No hint is free.
  claim @hint is none or @was_helped

// The start's neighbors, the river and the herd's own stops need no guessing.
pub spec fn needs_no_guess(journey: Journey, place: Int) -> Bool {
  terrain = journey.land.terrain
  terrain.trail_days(start, place) is not none
    or place == terrain.river()
    or journey.stops.has(place)
}

fn places_known(journey: Journey) -> List<Int> {
  terrain = journey.land.terrain
  terrain.neighbors(start) + [terrain.river()] + journey.stops
}

pub fn Game.new(land: Land) -> Game {
  claim identical(result.journey, Journey(land)) and result.hint is none and not result.was_helped

  // Every distant waterhole begins hidden.
  claim every place: Int {
    result.named.has(place)
      == (place == start
        or land.terrain.trail_days(start, place) is not none
        or place == land.terrain.river())
  }

  journey = Journey(land)
  Game { named: Set.of(places_known(journey)), journey }
}

// `asked` is the hint that was showing, which is worked out afresh.
pub fn Game.resumed(
  take journey: Journey,
  named: [Int],
  was_helped: Bool,
  asked: HintRequest?,
) -> Game {
  claim identical(result.journey, journey) and result.was_helped == was_helped

  spec way = if asked is some(request) { (old journey).way(request.heading) } else { none }
  claim result.hint?.depth
    == if was_helped and way is some(plan) and not plan.route.is_empty() {
      asked?.depth
    } else {
      none
    }

  claim if result.hint is some(hint) and way is some(plan) {
    hint.next_crossing().to == plan.route[0].to and hint.plan.arrival == plan.arrival
  }

  claim every place: Int {
    result.named.has(place) == (named.has(place) or needs_no_guess(journey, place))
  }

  hint = if was_helped and asked is some(request) { hint_for(journey, request) } else { none }
  Game { named: Set.of(places_known(journey) + named), journey, hint, was_helped }
}

// The herd learns a place's subject by getting there.
pub fn Game.cross(edit self, to: Int, typed: Str) {
  spec before = old @journey
  spec terrain = before.land.terrain
  spec word = normalize(typed)
  spec trail = terrain.trail_days(before.at, to)
  claim succeeds
    == (before.stage() == :walking
      and trail is not none
      and is_listed(word, terrain.subject(before.at))
      and is_listed(word, terrain.subject(to))
      and not before.spent.has(word))

  // A refusal costs no day, word or hint, and names no place.
  claim if fails { identical(self, old self) }
  claim if succeeds and trail is some(days) {
    @journey.at == to
      and @journey.day == before.day + days
      and @journey.stops == before.stops + [to]
      and @journey.spent == before.spent + [word]
      and @hint is none
  }

  claim every place: Int {
    @named.has(place) == (old @named.has(place) or (succeeds and place == to))
  }

  claim identical(@journey.land, before.land) and @was_helped == old @was_helped

  @journey.cross(to, normalize(typed))
  @named.add(to)
  @hint = none
}

// Returns whether the guess was right.
pub fn Game.guess(edit self, place: Int, typed: Str) -> Bool {
  claim result == @journey.land.terrain.subject(place).is_called(typed)

  // A wrong guess uncovers nothing, and a right one uncovers only its own waterhole.
  claim every other: Int {
    @named.has(other) == (old @named.has(other) or (result and other == place))
  }

  claim identical(self, Game { ..old self, named: @named })

  is_right = @journey.land.terrain.subject(place).is_called(typed)
  if is_right { @named.add(place) }
  is_right
}

// The next hint is about the picked trail, or else the showing hint's, or else she chooses.
fn Game.next_heading(self, picked: Int?) -> Heading {
  if picked is some(place) and @journey.land.terrain.trail_days(@journey.at, place) is not none {
    return :trail_to(place)
  }

  if @hint is some(hint) { :trail_to(hint.next_crossing().to) } else { :any_trail }
}

pub fn Game.next_hint_depth(self, picked: Int?) -> HintDepth {
  hint = @hint else return :direction
  if @next_heading(picked) != :trail_to(hint.next_crossing().to) { return :direction }
  if hint.depth == :direction { :riddle } else { :answer }
}

// `picked` is the waterhole that the player is looking at. Returns whether there was a hint to
// give.
pub fn Game.ask_for_hint(edit self, picked: Int?) -> Bool {
  spec before = old @journey
  spec terrain = before.land.terrain
  spec showing = old @hint
  spec is_near = picked is some(place) and terrain.trail_days(before.at, place) is not none

  // A herd that's still walking gets a hint whenever a route is open by the picked trail, or by
  // any trail if none is picked.
  claim every route: List<Crossing> {
    every deadline: Int {
      if not route.is_empty()
          and is_open(before.position(), route, deadline)
          and (not is_near or picked == route[0].to) {
        result
      }
    }
  }

  // The hint is about the picked trail, or else the showing hint's, or else the quickest route.
  claim if result {
    @hint is some(hint)
      and if is_near {
        picked == hint.plan.route[0].to
      } else if showing is some(shown) {
        hint.plan == shown.plan
      } else {
        none_is_sooner(before.position(), hint.plan.arrival)
      }
  }

  // On the same trail it goes a step further about the same word, and on another it begins again.
  claim if result and @hint is some(hint) {
    if showing is some(shown) and shown.plan.route[0].to == hint.plan.route[0].to {
      hint.plan == shown.plan
        and hint.depth == if shown.depth == :direction { :riddle } else { :answer }
    } else {
      hint.depth == :direction
    }
  }

  // It's the step that the button named.
  claim if result { @hint?.depth == (old self).next_hint_depth(picked) }

  // A hint takes no days and names no place.
  claim identical(@journey, old @journey) and identical(@named, old @named)

  // Asking costs the third star, or the hint that was showing, only if there's a hint to give.
  claim if not result { identical(self, old self) }

  request = HintRequest { heading: @next_heading(picked), depth: @next_hint_depth(picked) }
  hint = hint_for(@journey, request) else return false
  @hint = hint
  @was_helped = true
  true
}

// The crossing that a hint names can be made now, finds water, and leaves a way to the river by the
// day that was promised.
pub proof fn hint_leads_on(game: Game, hint: Hint) {
  require identical(game.hint, some(hint))

  spec journey = game.journey
  spec terrain = journey.land.terrain
  spec next = hint.next_crossing()
  claim journey.stage() == :walking and journey.would_find_water(next.to)
  claim is_listed(next.word, terrain.subject(journey.at))
    and is_listed(next.word, terrain.subject(next.to))
    and not journey.spent.has(next.word)
  claim terrain.trail_days(journey.at, next.to) is some(days)
    and is_open(after(journey.position(), next, days), hint.plan.route[1..], hint.plan.arrival)
}

// Goes back to day 0. An elephant never forgets, so the places that were named stay named.
pub fn Game.restarted(self) -> Game {
  claim identical(result.journey, Journey(@journey.land)) and identical(result.named, @named)
  claim result.hint is none and not result.was_helped

  Game { journey: Journey(@journey.land), named: @named }
}

pub table Star | title: Str {
  arrived      | "Reached the river"
  quickest     | "By the quickest route"
  unaided      | "Without a hint"
}

// Returns the words among `given` that the herd has crossed on, in the order walked.
pub fn Game.spent_among(self, given: [Text]) -> List<Text> {
  @journey.spent.filter(word => given.has(word))
}

// `given` has every word that she has ever given in this land.
pub fn Game.earned_stars(self, given: [Text]) -> List<Star> {
  spec has_arrived = @journey.at == @journey.land.terrain.river()
  claim result.has(:arrived) == has_arrived
  claim result.has(:unaided)
    == (has_arrived and not @was_helped and every word in @journey.spent { not given.has(word) })

  // The second star goes to a herd that no route from the start could have beaten.
  claim result.has(:quickest)
    == (has_arrived and none_is_sooner(Position { terrain: @journey.land.terrain }, @journey.day))

  // No star is counted twice.
  claim result.size == Star.all.count(star => result.has(star))

  if @journey.stage() != :arrived { return [] }
  var earned: List<Star> = [:arrived]
  if @journey.day == @journey.land.best.arrival { earned.push(:quickest) }
  if not @was_helped and @spent_among(given).is_empty() { earned.push(:unaided) }
  earned
}
