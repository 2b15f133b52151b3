// The hunt that's being played.
import router
import ./deal { Deal, LevelNumber }
import ./picture/scene { Change }
import ./rules/levels { levels }
import ./rules/position { Move, Refusal }

pub var deal = first_deal()
pub var hunt = @deal.begin()

// The change that the picture shows. `changes` counts them, so that it can tell when there's
// another.
pub var change = Change.at_rest(@hunt.position)
pub var changes = 0

pub live level = levels[@deal.level - 1]

fn first_deal() -> Deal {
  Deal.from_query(router.query("level"), router.query("seed")) else Deal.at_random(1)
}

pub fn start(number: LevelNumber) {
  @deal = Deal.at_random(number)
  @hunt = @deal.begin()
  show(Change.at_rest(@hunt.position))
}

// Fails with a Refusal if the move isn't allowed.
pub fn play(move: Move) {
  before = copy @hunt.position
  @hunt.play(move)
  show(Change { before, move, after: @hunt.position })
}

fn show(take next: Change) {
  @change = next
  @changes += 1
}
