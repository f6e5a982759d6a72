// The game that's being played.
import ./game { Game }
import ./generator { generate }
import ./seasons { LandId }

pub var game = Game(generate(LandId {}))

pub live journey = @game.journey
pub live terrain = @journey.land.terrain
