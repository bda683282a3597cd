// The state of the game, and every way in which the player can change it.
import ./puzzle { Puzzle }
import ./reef
import ./sites { Site }

pub var site = Site.lagoon
pub var puzzle = Puzzle(reef.generate(:lagoon, 1))

pub live record = @puzzle.record()
