// Each tune has its own address, so that it can be sent to a friend.
import router
import ./rules/levels { Level }

const highest_seed = 99_999

pub type Seed = Int where 1 <= it <= highest_seed

pub data Piece { level: Level, seed: Seed }

// An address that doesn't name a tune gives none, and shows the first screen.
pub fn current_piece() -> Piece? {
  Piece {
    level: try Level.from_name(try router.query("level")),
    seed: try Seed.of(try router.query("tune")?.to_int()),
  }
}

pub fn go_to_new_tune(level: Level) {
  router.push("/?level={level.name}&tune={1 + Random.below(highest_seed)}")
}
