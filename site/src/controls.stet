// What the player is about to do: the tool in hand, and the cell that it's aimed at.
import browser
import ./deal { Ground }
import ./game
import ./replay
import ./rules/cell { Cell }
import ./rules/old_whale/old_whale { Advice }
import ./rules/position { Move, Refusal }
import ./sound

pub type Tool = swim | curtain | lunge

fn Tool.move_at(self, cell: Cell) -> Move {
  match self {
    :swim => :swim(cell)
    :curtain => :blow(cell)
    :lunge => :lunge(cell)
  }
}

pub var tool = Tool.swim
pub var cursor: Cell? = none

// A reply to the player, which stands in for the news of the hunt until they do something else.
pub type Notice = refused(Refusal) | hint(Advice) | no_hint | tap_again

pub var notice: Notice? = none

pub live hinted_cell: Cell? = match @notice {
  some(:hint(Advice { move: :swim(cell) | :blow(cell) | :lunge(cell), .. })) => cell
  else => none
}

// The cells that the tool can be used on.
pub live targets = targets_of(@tool)

// The move that the cursor points to, if that's allowed.
pub live aim: Move? = if @cursor is some(cell) and @targets.has(cell) {
  @tool.move_at(cell)
} else {
  none
}

pub fn targets_of(choice: Tool) -> List<Cell> {
  if game.outing.hunt.outcome is not none { return [] }
  game.level.sea.cells()
    .filter(cell => game.outing.hunt.position.refusal(choice.move_at(cell)) is none)
}

pub fn choose(choice: Tool) {
  @tool = choice
  @notice = none
}

pub fn point_at(cell: Cell?) { @cursor = cell }

pub fn use_tool_on(cell: Cell) { attempt(@tool.move_at(cell)) }

// A finger can't hover, so its first tap shows what a move would do, and its second makes it.
pub fn tap(cell: Cell) {
  is_second_tap = @notice == :tap_again and @cursor == cell
  @cursor = cell
  if @targets.has(cell) and not is_second_tap { @notice = :tap_again } else { use_tool_on(cell) }
}

pub fn attempt(move: Move) {
  if catch_up() { return }
  game.play(move) catch reason {
    @notice = :refused(reason)
    return
  }

  replay.show_move(move)
  sound.play(move, game.outing.hunt)

  // After a curtain the tool stays as it is, or the pointer would at once preview a swim, and hide
  // what the curtain has done.
  can_finish = game.outing.hunt.position.cloud.is_sure() and not targets_of(:lunge).is_empty()
  choose(if can_finish { :lunge } else if move is :blow(_) { :curtain } else { :swim })
  @cursor = none
}

// A hint puts the right tool in the player's hand, and leaves the move to them.
pub fn ask_for_hint() {
  if catch_up() { return }
  advice = game.ask_old_whale()
  @notice = if advice is some(given) { :hint(given) } else { :no_hint }
  @cursor = none
  @tool = match advice?.move {
    some(:blow(_)) => :curtain
    some(:lunge(_)) => :lunge
    else => :swim
  }
}

pub fn start(ground: Ground) {
  game.start(ground)
  reset()
}

// Returns whether the page was behind.
fn catch_up() -> Bool {
  was_behind = game.catch_up()
  if was_behind { reset() }
  was_behind
}

// The focus doesn't count, or a click in a window beside another would catch up and then move.
task catch_up_when_shown {
  document.on_visibilitychange(_ => if Window.is_visible() { _ = catch_up() })
  window.on_pageshow(_ => _ = catch_up())
}

// The page has taken up another hunt.
fn reset() {
  replay.show_at_rest()
  choose(:swim)
  @cursor = none
}
