// The sentences that the page says about a hunt.
import ./controls { Tool }
import ./rules/call { Echo }
import ./rules/curtain { curtain_range, curtain_turns }
import ./rules/hunt { Hunt, Outcome }
import ./rules/old_whale/old_whale { Advice }
import ./rules/position { Move, Position, Refusal }

pub table range_of(echo: Echo) -> Str {
  :near     => "0–2 steps"
  :middling => "3–4 steps"
  :far      => "5+ steps"
}

// What a move did, given the position that it led to.
pub fn report(move: Move?, position: Position) -> Text {
  size = position.cloud.cells.size
  news = match move {
    none => return "The school hides in one of {size} glowing cells. {opening_advice(position)}"
    some(:call) if position.cloud.last_sounding() is some(sounding) =>
      "The echo was {sounding.answer.echo.name}. "
    some(:blow(_)) => "A curtain rises, and will stand for {curtain_turns} turns. "
    else => ""
  }

  news + if size == 1 { "You know just where they are." } else { "They're in one of {size} cells." }
}

fn opening_advice(position: Position) -> Str {
  if position.is_call_risky() {
    "A call from here could lose them."
  } else {
    "Call to find out which."
  }
}

// What's said under the echo counts.
pub data Warning { text: Text, is_good_news: Bool = false }

pub fn warning(position: Position, aim: Move?) -> Warning? {
  if position.is_last_breath() {
    return Warning { text: "This is your last breath. Only a lunge can catch them." }
  }

  dive_warning(position, aim)
}

// Like the arrows, this speaks of the call after any swim or curtain that's being previewed.
fn dive_warning(position: Position, aim: Move?) -> Warning? {
  diving = position.cloud.count_diving(position.call_after(aim))
  peril = "{diving.with_noun("cell", "cells")} would flee into the deep."
  if aim is some(:swim(_) | :blow(_)) {
    if diving > 0 { return Warning { text: "After this move, {peril}" } }

    // The call after this swim would spend the last breath, so it isn't safe.
    if aim is some(:swim(_)) and position.turns_left() == 2 { return none }
    if position.is_call_risky() {
      return Warning { text: "After this move, a call would be safe.", is_good_news: true }
    }
  }

  if diving == 0 { return none }
  is_certain = diving == position.cloud.cells.size
  Warning { text: if is_certain { "A call now will lose them to the deep." } else { peril } }
}

pub table explain(refusal: Refusal) -> Text {
  :hunt_is_over     => "This hunt is over."
  :rock             => "That isn't open water."
  :too_deep         => "That's the deep. You can't hunt there."
  :already_there    => "You're already there."
  :out_of_reach     => "That's out of reach. You can go two steps, through water."
  :out_of_range     => "Your bubbles carry only {curtain_range} steps."
  :no_curtains_left => "You have no curtains left."
  :already_blown    => "You've just blown that curtain."
  :outside_cloud    => "They can't be there. Lunge at a glowing cell."
  :not_cornered     => "They'd slip away. Corner them against rock or a curtain first."
}

pub table instructions(tool: Tool, has_targets: Bool) -> Text {
  :swim    | _     => "Pick a cell up to two steps away. It takes a turn, but doesn't startle them."
  :curtain | true  => "Pick a cell to wall off its far side for {curtain_turns} turns. Blowing a curtain takes no turn."
  :curtain | false => "Your bubbles are spent."
  :lunge   | true  => "Pick a ringed cell within two steps. You get only one lunge."
  :lunge   | false => "There's nothing to lunge at yet. You need a ringed, cornered cell within two steps."
}

pub fn hint(advice: Advice, position: Position) -> Text {
  caveat = if advice.is_guess {
    " It's a guess, at one cell of {position.cloud.cells.size}."
  } else {
    ""
  }

  "The old whale would {advised_deed(advice.move)}.{caveat}"
}

table advised_deed(move: Move) -> Str {
  :call     => "call from here"
  :swim(_)  => "swim to the marked cell"
  :blow(_)  => "blow a curtain at the marked cell"
  :lunge(_) => "lunge at the marked cell"
}

pub table headline(outcome: Outcome) -> Str {
  :caught        => "A mouthful of herring"
  :missed        => "A mouthful of water"
  :dived         => "Lost to the deep"
  :out_of_breath => "Out of breath"
}

pub fn verdict(outcome: Outcome, hunt: Hunt) -> Text {
  turns = hunt.position.turn.with_noun("turn", "turns")
  size = hunt.cloud_before_last_move().cells.size
  match outcome {
    :caught if size == 1 => "You knew just where they were, and caught them in {turns}."
    :caught => "You gambled on one cell of {size}, and caught them in {turns}."
    :missed => "You gambled on one cell of {size}, and they were in another."
    :dived => "Your last call drove them over the edge."
    :out_of_breath => "After {turns}, you have to surface hungry."
  }
}

// Describes one step of a replay.
pub fn caption(move: Move?, position: Position) -> Text {
  deed = match move {
    none => "The hunt begins"
    some(:call) => "Turn {position.turn}: you call"
    some(:swim(_)) => "Turn {position.turn}: you swim"
    some(:lunge(_)) => "Turn {position.turn}: you lunge"
    some(:blow(_)) => "Turn {position.turn + 1}: you blow a curtain"
  }

  "{deed}. The cloud has {position.cloud.cells.size.with_noun("cell", "cells")}."
}
