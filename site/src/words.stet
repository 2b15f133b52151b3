// The sentences that the page says about a hunt.
import ./rules/call { Echo }
import ./rules/position { Move, Position }

pub table range_of(echo: Echo) -> Str {
  :near     => "0–2 steps"
  :middling => "3–4 steps"
  :far      => "5+ steps"
}

// What a move did, given the position that it led to.
pub fn report(move: Move?, position: Position) -> Text {
  news = match move {
    some(:call) if position.cloud.clues.last() is some(clue) =>
      "The echo was {clue.answer.echo.name}. "
    else => ""
  }

  size = position.cloud.cells.size
  news + if size == 1 { "You know just where they are." } else { "They're in one of {size} cells." }
}

pub fn dive_warning(position: Position) -> Text? {
  diving = position.cloud.count_diving(position.next_call())
  if diving == 0 { return none }
  if diving == position.cloud.cells.size { return "A call now will lose them to the deep." }
  "From {diving.with_noun("cell", "cells")}, a call now would lose them to the deep."
}
