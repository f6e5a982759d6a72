import ./land { Land }
import ./lexicon { entries }
import ./terrain { Terrain, Trail, Waterhole }

// The table's plurals that take more than an S.
const other_plurals = """
  address:addresses antenna:antennae appendix:appendices appendix:appendixes arch:arches
  atlas:atlases axis:axes bass:basses battery:batteries bench:benches box:boxes branch:branches
  brush:brushes bus:buses butterfly:butterflies calf:calves chorus:choruses clutch:clutches
  coach:coaches company:companies compass:compasses crash:crashes dash:dashes dish:dishes
  dress:dresses duty:duties flush:flushes fly:flies foot:feet fry:fries harness:harnesses
  hatch:hatches index:indexes index:indices launch:launches leaf:leaves march:marches match:matches
  matrix:matrices memory:memories mouse:mice navy:navies pass:passes patch:patches penalty:penalties
  perch:perches pitch:pitches press:presses property:properties punch:punches rally:rallies
  squash:squashes stitch:stitches story:stories switch:switches tooth:teeth virus:viruses
  watch:watches
  """

// The word leads from place 0 to place 1 and back. Another trail goes straight to the river.
fn game_for(word: Str) -> Game {
  subjects = lexicon.senses(word).map(sense => sense.subject)
  terrain = Terrain {
    waterholes: [subjects[0], subjects[1], subjects[1]].map(subject => Waterhole { subject }),
    trails: [Trail { a: 0, b: 1, days: 1 }, Trail { a: 0, b: 2, days: 1 }],
  }

  Game(Land.from_terrain(terrain) else panic("no route"))
}

fn reply(game: Game, to: Int, typed: Str) -> Text {
  var tried = copy game
  tried.cross(to, typed) catch reason { return refusal(game, to, typed, reason) }
  "accepted"
}

fn expect_nudge(word: Str, plural: Str, nudge: Str) {
  var game = game_for(word)
  expect reply(game, 1, plural) == nudge
  game.cross(1, word)
  expect reply(game, 0, plural) == "{word.upper_ascii()} is spent. Each word works once."
}

test "every word's plural gets a nudge for just as long as the word would be accepted" {
  for entry in entries {
    expect_nudge(entry.word, "{entry.word}s", "Nearly! Try it without the S.")
  }

  for pair in other_plurals.words() {
    (word, plural) = pair.cut(':')
    expect_nudge(word, plural else panic("no plural"), "Nearly! Try it in the singular.")
  }
}

test "a word that only looks like a plural of the right one gets no nudge" {
  (word, typed) = each(("tap", "tapes"), ("pin", "pines"), ("shoot", "sheet"), ("bar", "bares"))
  expect not reply(game_for(word), 1, typed).contains("Nearly")
}
