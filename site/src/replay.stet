// Which step of the hunt the picture shows. That's the latest, until the hunt is over and its
// replay goes back.
import ./game
import ./picture/scene { Change }
import ./rules/cell { Cell }
import ./rules/position { Move }

// The change that the picture shows. `changes` counts them, so that it can tell when there's
// another.
pub var change = Change.at_rest(game.outing.hunt.position)
pub var changes = 0

// How many moves into the hunt that change is.
pub var shown_step = game.outing.hunt.moves().size

pub live last_step = (game.outing.hunt.story()?.size else 1) - 1

pub live shown_trail: List<Cell> = match game.outing.hunt.story() {
  some(story) => story[..@shown_step + 1].map(step => step.school)
  none => []
}

// The picture shows the hunt as it stands, or once it's over, the step that the replay has come to.
tested claim match game.outing.hunt.story() {
  none => @change.after == game.outing.hunt.position and @shown_trail.is_empty()
  some(story) =>
    @change.after == story[@shown_step].position and @change.move == story[@shown_step].move
}

// Shows a hunt that has just been dealt or picked up, without any of its moves.
pub fn show_at_rest() {
  run.stop()
  show(game.outing.hunt.moves().size, Change.at_rest(game.outing.hunt.position))
}

// Shows the move that the player has just made.
pub fn show_move(move: Move) {
  show(@shown_step + 1, Change { before: @change.after, move, after: game.outing.hunt.position })
}

pub action run() {
  restart if running

  for step in 0..=@last_step {
    show_again(step)
    await sleep(if @change.move == :call { 1700ms } else { 1s })
  }
}

pub fn scrub_to(step: Int) {
  run.stop()
  show_again(step)
}

fn show_again(step: Int) {
  story = game.outing.hunt.story() else return
  before = story[max(step - 1, 0)].position
  show(step, Change { before, move: story[step].move, after: story[step].position })
}

fn show(step: Int, take next: Change) {
  @shown_step = step
  @change = next
  @changes += 1
}
