// Random moves, for the tests that need a hunt in some odd position.
import random
import ./cell { Cell }
import ./hunt { Hunt }
import ./level { Level }
import ./position { Move }

pub fn random_move(edit rng: random.Rng, whale: Cell) -> Move {
  match rng.below(4) {
    0 => :swim(rng.choice(whale.within(2)) else whale)
    1 => :blow(rng.choice(whale.within(4)) else whale)
    else => :call
  }
}

// A hunt that's still going on after some random moves. A move is skipped if it's refused, or if it
// would end the hunt.
pub fn wander(edit rng: random.Rng, level: Level, breath: Int, tries: Int) -> Hunt {
  school = level.sea.haunts.key_at(rng.below(level.sea.haunts.size))
  var hunt = Hunt(level.sea, school, breath, level.curtains)
  for _ in 0..tries {
    var next = copy hunt
    next.play(random_move(edit rng, hunt.position.whale)) catch _ { continue }
    if next.outcome is none { hunt = next }
  }

  hunt
}
